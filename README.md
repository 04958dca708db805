# Background jobs with retries

This is a server that keeps a queue of slow chores, such as sending mail, so that a web application
doesn't have to do them while its users wait. The application hands each chore in over HTTP, and
other programs fetch the chores and do them. The server tries a failed chore again later, with
growing delays. If most chores of one sort are failing, it stops handing those out until one works.

## The main ideas
- A **job** is one chore. Its **payload** is any JSON that says what to do, and its **kind** is a name
  for that sort of chore, such as `mail`.
- A **producer** is a program that submits jobs. A **worker** is one that does them. An **operator**
  is a person who watches the queue, and steps in when something goes wrong.
- A worker **claims** a job, which begins an **attempt** at it. The worker gets a **lease**, which is
  the right to run that job until a set time. Before then, it has to **report** a success, a
  temporary failure or a permanent failure. A job's **history** has a row for each attempt that ended.
- Every job is **waiting**, **running**, **done** or **parked**. A waiting job is **ready** unless it's
  waiting out a delay after a failure. A parked job is one that the server has stopped trying, and it
  stays parked until an operator **revives** it.
- The server **pauses** a kind when most of its recent attempts have failed. It then hands out only
  one job of that kind at a time, as a **trial**, and **reopens** the kind when a trial succeeds.
- An operator can **hold** a kind, which stops it from handing out any job until it's **released**.

## Running it
Build the server with `stet build`, which writes tmp/main. Each of the three roles needs a list of
`name:token` pairs, separated by commas. Use random tokens of at least 16 bytes, and give no name or
token two roles.

    export PRODUCER_TOKENS=shop:producer-token-change-me
    export WORKER_TOKENS=wes:worker-token-change-me
    export OPERATOR_TOKENS=olga:operator-token-change-me
    tmp/main

The server listens on `HOST` and `PORT` (127.0.0.1:8080), and keeps its data in the folder `DATA`
(data). Each change is on disk before it's answered.

In another shell, take a job from start to finish. The first line defines `as`, which sends a request
with one role's token. A producer then submits a job, a worker claims it and reports that attempt 1
succeeded, and an operator reads its history and the counts.

    as() { curl -s --oauth2-bearer $1-token-change-me "127.0.0.1:8080$2" "${@:3}"; echo; }
    id=$(as producer /jobs --json '{"kind":"mail","payload":{"to":"ann"}}' | cut -d'"' -f4)
    as worker /claims --json '{"kinds":["mail"]}'
    as worker /jobs/$id/attempts/1 -X PUT --json '{"outcome":"success"}'
    as operator /jobs/$id/attempts
    as operator /totals

The last reply is `{"submitted":1,"counts":{"waiting":0,"running":0,"done":1,"parked":0}}`.

## Retries and pauses
- **Order.** A claim gets the ready job with the highest priority. Of equals, it gets the one that has
  been ready longest.
- **Retries.** After a temporary failure a job waits 10 seconds, then twice as long each time, up to
  an hour. Each failure uses up one of its attempts, of which it has five unless its producer says
  otherwise. It's parked when they are used up, or at once by a permanent failure.
- **Leases.** A lease can't be extended. If it runs out, which is called an **expiry**, the server takes
  the job back as a temporary failure, and a late report gets 409. The job may then run again while
  its first worker is still busy, so make chores safe to repeat.
- **Pauses.** A failure pauses its kind if more than half of the kind's **recent attempts** have failed.
  Those are the last 20 that ended in the past hour, and there have to be at least 10.
- **Trials.** After 30 seconds, one job goes out alone, as a trial. If it succeeds, the kind reopens
  with no recent attempts. If not, the next trial is due 30 seconds later. A pause's first trial,
  third and so on go to the newest ready job that has never been attempted, whatever its priority.
  The others go to the job that has been ready longest, and so do those if there's no such job.

An attempt is **excused** when something other than its job may be to blame. It uses up none of the
job's attempts, and isn't one of its kind's recent attempts. If it fails temporarily, the job still
waits, but its later delays don't grow. These attempts are excused:
- A trial is excused, and so is any attempt that overlaps a pause or a hold, even if it ends afterward.
- An attempt is excused if an operator parks its job while it runs.
- An attempt is excused for **downtime** if its lease has already run out when the server starts. A
  lease that still has time at the start, however little, is an ordinary one.
- An attempt is excused as a **late expiry** if it's taken back 30 seconds or more after its lease's
  time was up. The cause may be a disk that refused writes, a frozen process or a clock set forward.
  A shorter fault can still cost a job an attempt, or pause its kind, even if its worker tried to
  report a success.

A trial that ends in any way but a success is a failed trial, whatever else excuses it.

## The API
Each request has its caller's token in an `Authorization: Bearer` header, and any body is JSON.

| Request | Who | What it does |
|-|-|-|
| `POST /jobs` | producer | Submits `kind` and `payload` (any JSON). It may have `priority` (0 to 100, highest first, default 50), `max_attempts` (1 to 100, default 5) and `unique_key` (1 to 200 bytes). It's 201 with a new job, or 200 if a job is already waiting with that `unique_key` (Avoiding duplicates, below) |
| `GET /jobs/ID` | its producer, operator | Shows a job, with its payload |
| `POST /claims` | worker | Claims one job of up to 100 `kinds`, for `lease_seconds` (up to a day, default 300). It's 204 if none can go out |
| `PUT /jobs/ID/attempts/N` | its worker | Reports an `outcome` of `success`, `temporary_failure` or `permanent_failure`, with an optional `message`. N is the claim's `lease.attempt` |
| `GET /jobs/ID/attempts` | operator | Lists the attempts that have ended |
| `GET /jobs?state=S&kind=K` | operator | Lists the jobs that are `waiting`, `running`, `done` or `parked`. `kind` is optional |
| `POST /jobs/ID/park` | operator | Parks a waiting or running job. Any other gets 409 `not_parkable` |
| `POST /jobs/ID/revive` | operator | Puts a parked job back in line, with all of its attempts |
| `GET /kinds`, `GET /kinds/K` | operator | Shows a kind's counts, whether it's paused or held, and its trial |
| `POST /kinds/K/hold`, `POST /kinds/K/release` | operator | Stops a kind from handing out jobs, or lets it go on. Either may be repeated |
| `POST /kinds/K/park`, `POST /kinds/K/revive` | operator | Parks the kind's waiting jobs, or revives its parked ones, that match a filter (In an incident, below) |
| `GET /totals` | operator | Shows the counts over all kinds |
| `GET /healthz` | anyone | Says whether the server is up |

A list is `{"items":[…],"next":"…"}`. Pass `next` back as `cursor` until it's missing, and set the
page's size with `limit` (up to 500). An error is `{"error":"code","message":"…"}`. A body may take
256 KiB. If a report's message was cut inside an emoji, each lone half of a surrogate pair becomes
U+FFFD.

A query name that its route doesn't take gets 400, and nothing changes. Lists take `cursor` and `limit`,
and `GET /jobs` also takes `state` and a `kind` that isn't empty. No other route takes any, though
`/healthz` ignores its query. A hold, a release, or a park or revival of one job gets 400 unless its
body is empty or `{}`, and so does a `GET` with a filter in its body. A caller who may not use the
route gets 401 or 403 first.

## Avoiding duplicates
To send a request again safely, as after a timeout, give it an `Idempotency-Key` header with a value
of your choice. The server remembers the key for a day, and answers a repeat with its first reply.
- A worker should use a new key for each claim, since even a 204 is remembered. A repeated claim gets
  the same lease for as long as that lasts, and 409 `lease_ended` once it has ended.
- A report needs no key, and ignores any. It can simply be sent again, and then gets the job as it is
  now.

A submission can also name its chore with a `unique_key`. The two keys do different jobs:

| | `Idempotency-Key` header | `unique_key` field |
|-|-|-|
| Use it when | you may send one request again, as after a timeout | several requests ask for one chore, and one run will do |
| It names | the request, so use a new one for each edit | the chore, such as `product-7`, so use the same one each time |
| It lasts | for a day, whatever becomes of the job | while the job is waiting |
| A second submission gets | the first reply, as it was then | 200 with the waiting job, as it is now |

A submission may have both. If a retry mustn't run the chore twice, it needs an `Idempotency-Key`,
since the first job may have started by then.

A submission with a `unique_key` makes no job if the same producer has one of that kind waiting with
exactly that key, ready or not. Here the second gets the first one's job:

    for _ in 1 2; do
      as producer /jobs --json '{"kind":"reindex","payload":7,"unique_key":"product-7"}'
    done
    as operator /kinds/reindex

- **The waiting job doesn't change.** It keeps its payload, priority, attempts and place in line, even
  if it's waiting out an hour's delay. The new payload is dropped, though the submission still has to
  be valid. So have the payload say what to work on, and let the worker read the current data.
- **A running, done or parked job is no match,** since a running one may have read the old data. So
  the key isn't a lock, and two jobs that share one can run at the same time.
- **Another producer's job is no match,** since a producer is never shown one.
- **Retries and revivals pay no heed to the key,** so several waiting jobs can come to share one. A
  submission then gets the earliest submitted.
- A job has its `unique_key` wherever it's shown. If the field is missing or `null`, the job has none.

## In an incident
- **Holding a kind.** A held kind hands out nothing, not even a trial. Submissions, reports, expiries
  and revivals go on. A hold isn't a pause, and leaves one as it was. A trial that's already out ends
  as usual, so it can reopen the kind, which stays held.
- **Parking a job.** The job is then *parked for `operator`*, which is what its `parked_for` says. It
  keeps its `attempts_left`, and it's revived like any other. A waiting job's history gets no row.
- **Parking a running job ends its lease early.** The attempt gets an excused row with the outcome
  `stopped`, and its worker's report gets 409 `attempt_ended`. A stopped trial is a failed one, so
  this frees a kind whose trial worker has died. Nothing tells the worker. As after an expiry, the job
  no longer counts as out, though its worker may still be busy. So the next trial, or the same job
  once it's revived, can run alongside it.
- **Many jobs at once.** `POST /kinds/K/park` parks waiting jobs, ready or not, and leaves running
  ones alone. `POST /kinds/K/revive` revives parked ones. A call changes at most 1,000, the earliest
  submitted first, and all of them or none. It replies `{"changed":N,"more":B}`, where `more` says
  whether others still match. Sent again with its `Idempotency-Key`, it changes nothing more.

The body of a call for many jobs is an object of filters. A job has to match them all, so `{}` matches
every one. An unknown field, a bad value or a `null` gets 400.

| Filter | Matches a job |
|-|-|
| `producer` | that this producer submitted |
| `submitted_from` | submitted at or after this time, which is written as in replies |
| `submitted_before` | submitted before this time |
| `min_attempts` | whose `attempts` is at least this whole number, 0 or more |
| `parked_for` (revive only) | parked for `operator`, `too_many_failures` or `permanent_failure` |

### Clearing a bad batch
This goes on from the shell in Running it, and uses its `as`. Say that a release of the shop submits
three broken jobs, and a worker has one of them:

    field() { grep -o "\"$1\":\"[^\"]*" | cut -d'"' -f4; }
    since=$(as producer /jobs --json '{"kind":"mail","payload":"broken"}' | field submitted_at)
    for _ in 1 2; do as producer /jobs --json '{"kind":"mail","payload":"broken"}'; done
    as worker /claims --json '{"kinds":["mail"]}'

The batch is the shop's jobs from `since` to `until`. Here it ends now, so run this on the server's
machine. If good jobs have followed it, set `until` to the first one's `submitted_at` instead.

    until=$(date -u +%FT%T.%3NZ)
    batch='"producer":"shop","submitted_from":"'$since'","submitted_before":"'$until'"'

Hold the kind, so that no more go out. Then go through every page of its running jobs, and park those
that belong to the batch. One that has succeeded or been parked meanwhile gets 409, which is harmless.

    as operator /kinds/mail/hold -X POST
    in_batch() {
      field '\(id\|producer\|submitted_at\)' | paste - - - |
        awk -v since=$since -v until=$until '$2 == "shop" && $3 >= since && $3 < until { print $1 }'
    }
    cursor=
    while page=$(as operator "/jobs?state=running&kind=mail&cursor=$cursor"); do
      for id in $(in_batch <<< "$page"); do as operator /jobs/$id/park -X POST; done
      cursor=$(field next <<< "$page")
      [ -n "$cursor" ] || break
    done

Park the batch's waiting jobs, calling again for as long as there are more. If you send an
`Idempotency-Key`, use a new one for each call.

    while as operator /kinds/mail/park --json "{$batch}" | grep '"more":true'; do :; done
    as operator '/jobs?state=parked&kind=mail'

Release the kind. If the batch had paused it, it stays paused until a trial succeeds.

    as operator /kinds/mail/release -X POST

The three jobs stay parked for as long as you like. If the workers are later mended to handle them,
put them back in line. `batch` has to be as it was, so that later jobs stay as they are:

    while as operator /kinds/mail/revive --json "{$batch}" | grep '"more":true'; do :; done
    as operator /kinds/mail

## A full disk, and upgrades
When the disk is full, submissions, claims and operators' changes get 507. The server keeps a little
room in **reserve**. For as long as that lasts, running jobs still end, by a report or by an expiry. But
a report whose `message` is over 500 bytes may get 507, so send it again with a shorter one. A
submission that matches a waiting job has nothing to save, so it can still get 200, unless it has an
`Idempotency-Key`.

On data from an older version of this program, the first start may have to build indexes. That needs
room on the disk, and up to about 6 seconds for 300,000 jobs. Jobs from before `unique_key` have none,
and kinds from before holds aren't held. The older version may not open the data once this one has
used it, and won't once a job has a `unique_key`, so take a backup first.

## Limits to plan for
- **A good job can still wait long.** No rule can tell which jobs are good. One gets an early trial
  only while it's the newest untried job. If hopeless ones keep arriving after it, or it has been
  attempted before, it waits its turn by age, however urgent it is. That takes up to two trials, or
  a minute plus the time that they run, for each job that has been ready longer. And once a kind
  reopens, its hopeless jobs can pause it again, until an operator parks them.
- **A broken waiting job swallows a corrected submission** with its `unique_key`. Clearing the batch
  then parks the only job for that chore. So park the broken jobs first, and then submit their keys
  again.
- **A worker's faults count against jobs.** A claim whose reply is never read can cost an attempt, and
  one broken worker can pause a healthy kind.
- **Claims wait for a call for many jobs.** A full one takes about 0.15 seconds behind 300,000 jobs.
  That grows with how many producers and different counts of `attempts` the kind's jobs have, and was
  up to about half a second with 2,000 producers, or 0.7 if every job has a 200-byte `unique_key`.
  The call can get 422 as a kind nears 100,000 different pairs of producer and `attempts`.
- **A hold lasts until it's released,** and the kind's waiting jobs pile up meanwhile.
- **Each paused kind can tie up one worker.** A trial is as urgent as its kind's most urgent ready
  job, so slow trials can keep a worker from its healthy kinds for a whole outage. Run more workers
  than you have kinds that may be paused at once.
- **A wrong clock can strand jobs.** Times are dates on the machine's clock. If it's briefly a year
  fast, the jobs, leases and pauses from that time are stuck for a year. An operator can free a job
  or a lease by parking and reviving the job, but can't bring a pause's next trial forward. A
  stranded job also takes later submissions with its `unique_key`. And a clock that's briefly days
  fast makes the server forget `Idempotency-Key`s.
- **Producers share the kinds.** Any of them can pause a kind for all, or use up the 10,000 kinds
  for good, as by putting an id in each name. Give tokens only to producers that trust each other.
- **The data only grows.** Finished jobs are kept, and each failed trial adds a row to a history.
- **The log doesn't name the kind** that an operator held, released or parked.
- **A `cursor` that the server never gave can get the first page.**

## What's proved, and what's tested
What's **proved** holds for every input, and `stet prove` checks that. What's **only tested** has been
tried on the cases that `stet test --scripts` runs.

The proofs take on trust the **store**, which is Stet's library for saving data. Their "now" is the date
on the machine's clock. They don't rule out a request being refused for a full disk or for taking too
long. Nor do they rule out a **panic**, where a failed check inside the server ends one request, which
saves nothing and gets 500.

### Proved of every change
No route or background task can break these (src/rules/). They are also checked before each change is
saved.
- **Jobs.** No job is removed. Each is saved with a payload, and neither that nor its kind, priority,
  `max_attempts`, `unique_key`, producer or time of submission ever changes. It starts only when it's
  waiting and its delay is over, and one that's done never changes.
- **Attempts.** A new or revived job has all of its attempts, and nothing else gives any back. A
  failure costs exactly one, unless its attempt overlapped a pause or a hold, or its lease ran out in
  downtime or was taken back 30 seconds late or more. Nothing else costs any. A job is parked for
  `too_many_failures` only when it has none left.
- **Downtime.** A lease from an earlier run, whose time was up at the server's start, costs no
  attempt. Unless it was a trial, it changes neither its kind's recent attempts nor whether that is
  paused. That the server records the right time for its start is only tested.
- **Late expiries.** A lease that's taken back 30 seconds or more after its time was up costs no
  attempt. Unless it was a trial, it changes neither its kind's recent attempts nor whether that is
  paused.
- **Holds.** A held kind starts no job. An attempt that overlaps a hold costs no attempt, and unless
  it was a trial, changes neither its kind's recent attempts nor whether that is paused. A hold or a
  release changes nothing about the kind's pause, trials, recent attempts or counts.
- **Parking.** A job that's parked for `operator` was waiting or running, and keeps its attempts.
  That neither pauses nor reopens its kind, nor adds to the kind's recent attempts.
- **Delays.** A job that's to be retried is ready again after 10 seconds, doubled for each attempt
  that it had already used up, and after an hour at most.
- **Leases.** A lease goes to the caller who asked. It ends only by that worker's report before its
  time is up, as `lease_expired` once it is, or as `stopped` when its job is parked for `operator`.
- **Pauses.** A kind is paused only as one of its attempts fails. It then starts only trials, one at a
  time, though attempts from before the pause may still be running. A trial goes out no sooner than 30
  seconds after the pause or the last failed trial. The kind reopens when its trial succeeds, and in
  no other way. A worker may still be busy with a trial whose lease has run out or been stopped. Each
  pause's trials are numbered from 1, with no gaps.
- **Histories.** An attempt that ends adds one row, nothing else adds any, and none is ever changed.
  The row has that attempt's lease, the time it was ended, an outcome that fits what became of the
  job, and whether it was excused for a pause, a hold, downtime, a late expiry or being stopped.

### Proved of the whole store
These hold of an empty store, and every change keeps them (src/soundness.stet). Nothing checks them
as the server runs, so they aren't proved of data that an earlier build saved.
- Each kind's four stored counts are the numbers of its jobs in each state, and add up to `submitted`.
- Every job has its payload and its kind. No kind has two trials, and one that's on trial names a
  trial that is running.
- A job's history has each of its ended attempts and no others. It has a success just when the job
  is done, as its last row.

### Proved of one function
That these are called when they should be, with the right inputs, and that the routes send what they
return, is only tested. So it isn't proved that a kind which mostly fails does get paused.
- A new job is refused only if it would pass the limit on kinds. It's saved with the kind, priority,
  `max_attempts`, `unique_key` and payload that were sent, and is ready at once.
- After a submission is accepted, some job of its kind is waiting, with its `unique_key` if it has
  one. That a 201 always means a new job is only tested. A repeat with an `Idempotency-Key` just gets
  its first reply, so its job may have run since.
- A submission that gets 200 changes no job and no count. One with no `unique_key` never gets 200.
- A report from a lease's worker that comes in time is taken, with its outcome and message. No other
  report changes anything.
- An attempt that isn't excused starts a pause just when the numbers above say so. A reopened kind
  has no recent attempts, and attempts from before the pause don't count against it.
- Any kind that exists can be held or released. Any waiting or running job can be parked, and no other.
  Any parked job can be revived.
- A call for many jobs changes at most 1,000, and the kind's count of parked jobs moves by its
  `changed`. That it finds all of the earliest matches, and that `more` is right, is only tested.
- The totals are the sums of the kinds' counts.
- What a producer gets from `GET /jobs/ID`, even a refusal, doesn't depend on another producer's job
  or its payload (src/privacy.stet). The proof doesn't cover that job's history, the kinds' counts,
  timing or other routes.

### Checked at run time
These aren't proved. They're checked on every call, and a request that broke one would save nothing.

The proofs above lean on these checks:
- The job that's picked for a claim is ready, and no hold or pause forbids it.
- A lease that's taken back has run out.
- A trial that ends is its kind's current trial.
- A job with no attempts left is parked.
- The job that a submission gets with a 200 is waiting, and has that submission's kind, `unique_key`
  and producer.

These rules are checked too:
- A submission makes no job while its producer has one waiting with the same kind and `unique_key`.
  The check uses the same search as the submission, so it can't catch a job that the search misses.
- A call for many jobs changes only jobs that match. The check is proved to pass no job that the
  filters rule out.
- Only an operator parks a job for `operator`.
- Each even-numbered trial goes to the job that has been ready longest, going by the same index of
  waiting jobs that picked it.

### Only tested
No proof covers any of these:
- Which job goes next, as for an odd-numbered trial, that a job which can go out does, and that a
  lease which has run out is taken back promptly. The tests compare the queue with a plain model,
  and run the server on a simulated network, disk and clock.
- That a submission finds a waiting job with its `unique_key` if there is one, and the earliest.
- That a submission and a trial's claim are quick behind 300,000 jobs, and that parking or reviving
  them holds up no claim for a second (slow/backlog.py, which is run by hand).
- That a call for many jobs is saved whole or not at all, which is the store's job, and the order in
  which revived jobs go out.
- That the commands on this page run as shown (test/readme.sh), and that they park and revive all of
  a large batch and no other job (test/bad_batch.sh).
- The fields of the replies, and the defaults and limits of the requests.
- That every route refuses a filter that it doesn't take, in the query or in the body.
- That a report's message is read as it was sent, apart from lone halves of surrogate pairs, and that
  a report ignores its `Idempotency-Key`.
- That a repeated submission, claim or call for many jobs is done once, and that a repeated claim
  gets 409 after its lease has ended.
- Who may call each route, that a producer's other requests don't show another's job, and that
  payloads, unique keys, messages and tokens stay out of the log.
- That nothing is lost or doubled by a crash, a bad disk or callers who race, and that no request
  panics. The tests simulate faults, send generated requests, and drive the built program with many
  workers at once.
- What's taken and what's refused when the disk is full, such as that a report with a 500-byte
  message is taken for the longest kind, `unique_key` and names.
