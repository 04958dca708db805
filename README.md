# Background jobs with retries

An HTTP job queue that retries failures with growing delays, pauses a kind of job when most of its
attempts fail, and reopens it through trial jobs.

## Running it
Build it with `stet build`, which writes tmp/main. Each role needs a list of `name:token` pairs,
separated by commas. Use random tokens of at least 16 bytes, and give no name or token two roles.

    export PRODUCER_TOKENS=shop:producer-token-change-me
    export WORKER_TOKENS=wes:worker-token-change-me
    export OPERATOR_TOKENS=olga:operator-token-change-me
    tmp/main

It listens on `HOST` and `PORT` (127.0.0.1:8080), and keeps its data in the folder `DATA` (data).
A write is on disk before it's answered. In another shell, take a job from start to finish:

    as() { curl -s --oauth2-bearer $1-token-change-me "127.0.0.1:8080$2" "${@:3}"; echo; }
    id=$(as producer /jobs --json '{"kind":"mail","payload":{"to":"ann"}}' | cut -d'"' -f4)
    as worker /claims --json '{"kinds":["mail"]}'
    as worker /jobs/$id/attempts/1 -X PUT --json '{"outcome":"success"}'
    as operator /jobs/$id/attempts
    as operator /totals

## The API
| Request | Who | What it does |
|-|-|-|
| `POST /jobs` | producer | Submits `kind` and `payload` (any JSON). It may have `priority` (0 to 100, highest first, default 50) and `max_attempts` (1 to 100, default 5) |
| `GET /jobs/ID` | its producer, operator | Shows a job, with its payload |
| `POST /claims` | worker | Claims one job of up to 100 `kinds`, for `lease_seconds` (up to a day, default 300). It's 204 if none can go out |
| `PUT /jobs/ID/attempts/N` | its worker | Reports an `outcome` of `success`, `temporary_failure` or `permanent_failure`, with an optional `message`. N is the claim's `lease.attempt` |
| `GET /jobs/ID/attempts` | operator | Lists the attempts that have ended |
| `GET /jobs?state=S&kind=K` | operator | Lists the jobs that are `waiting`, `running`, `done` or `parked`. `kind` is optional |
| `POST /jobs/ID/revive` | operator | Puts a parked job back in line, with all of its attempts |
| `GET /kinds`, `GET /kinds/K` | operator | Shows a kind's counts, whether it's paused, and its trial |
| `GET /totals` | operator | Shows the counts over all kinds |
| `GET /healthz` | anyone | Says whether the server is up |

A list is `{"items":[…],"next":"…"}`. Pass `next` back as `cursor` until it's missing, and set the
page's size with `limit` (up to 500). An error is `{"error":"code","message":"…"}`. A body may take
256 KiB. To retry a submission or a claim safely, send it with an `Idempotency-Key` header, which is
remembered for a day. Use a new key for each poll. A claim that's sent again gets the same lease for
as long as that lasts, and 409 `lease_ended` once it has run out or been reported on. A report can
simply be sent again.

## Retries and pauses
- **Retries.** After a temporary failure a job waits 10 seconds, then twice as long each time, up to
  an hour. It's parked when its attempts are used up, or at once by a permanent failure.
- **Leases.** A lease that runs out is a temporary failure, and a late report gets 409. The job may
  then run again while its first worker is still busy, so make chores safe to repeat.
- **Pauses.** A failure pauses its kind if more than half of the kind's recent attempts have failed.
  Those are the last 20 that ended in the past hour, and there have to be at least 10.
- **Trials.** After 30 seconds, the job that has been ready longest goes out alone, as a trial. If it
  succeeds, the kind reopens with a clean record. If not, the next trial is due 30 seconds later.
- **Excused attempts.** A trial, or any attempt that overlaps a pause, costs its job no attempt.

## What's proved, and what's tested
These are proved of every change that the server saves, taking the store's library on trust. They
are also checked before each change is saved.
- A job loses an attempt only while it's running, and only if its kind hasn't been paused since that
  attempt began.
- A paused kind starts only trials, and has at most one running. A trial whose lease has run out no
  longer counts as running.
- No job is removed, and each kind's stored counts match its jobs, with each job counted once. The
  replies that show and add up those counts are only tested.
- A job starts only when it's waiting and its delay is over, and one that's done never changes.
- An attempt that ends has a row in the history, and no such row or payload is ever changed. What
  the row says is only tested.

These are proved of the functions that decide them. That they're given the right inputs is tested.
- A failure that isn't excused uses up exactly one attempt. A temporary one parks the job just when
  it has none left, and otherwise delays it as above.
- A pause ends when a trial succeeds, and in no other way. A success never starts one.

The rest is only tested: when a kind is paused, which job goes next, that a job which can go out does,
when leases end, who may do what, and that nothing is lost or doubled by a crash or a bad disk. The
tests compare the queue with a plain model, run the server under simulated faults, and drive the
built program with many workers at once.
