# Notes

## Open questions
SPEC.md is silent on these, so each has an answer for now.

- **Does a failed trial use one of the job's attempts?** No. Otherwise a long outage would park the
  jobs that were picked as trials. The price is that a kind whose every job always fails temporarily
  stays paused, and parks none of them, until one job succeeds. Three such jobs are enough, and their
  trials add up to 2,880 rows a day to the histories. A limit on a job's trials would end that.
- **Which job should be the trial?** The one that has been ready longest, so that each gets a turn.
  The price is that a good job, however urgent, waits 30 seconds for each hopeless one ahead of it,
  which is 50 minutes behind 100. Those then pause the kind again. Every other trial could go to the
  newest job instead, or operators could be given a way to park a job.
- **Should a trial go ahead of a healthy kind's jobs?** Yes, if its kind has a more urgent job ready.
  The price is that two such paused kinds, whose trials take over 30 seconds to fail, keep a worker
  from its healthy kinds for the whole outage. Trials could get just a share of the claims instead.
- **Do permanent failures count toward a pause?** Yes, since a broken worker could otherwise park a
  whole backlog. The price is that a run of bad payloads pauses a healthy kind, and then leaves it
  at one trial every 30 seconds until a good job's turn comes.
- **When has a kind recovered?** At its first successful trial. Asking for several in a row would let
  a few hopeless jobs keep a quiet kind paused for good.
- **What does a claim get if it's sent again after its lease has ended?** 409 `lease_ended`, and not
  its first reply, since the job may be another worker's by then, even as the kind's one trial. The
  price is that a worker has to take that 409 as "poll again with a new key".
- **Does the server's own downtime count against jobs?** Yes. Leases keep running while it's down, and
  each that ran out is a failure. So a long restart can pause a healthy kind, and park jobs whose
  workers had finished them but couldn't report. Those attempts could be excused instead.
- **What if the machine's clock was wrong?** Times are dates on that clock. If it's set forward,
  leases end early. If it's set back, a job, a trial or a lease's end waits until the clock reaches
  its time again. So if it was briefly a year fast, jobs submitted and kinds paused meanwhile are
  stuck for a year, and no operator can free them. A time that's too far ahead could count as due.
- **Do producers have to trust each other?** Yes, since they share the kinds. One can pause a kind for
  all of them, or use up the 10,000 kinds for good, as by putting an id in each name. Each could have
  its own kinds or its own limit instead.
- **What becomes of a long report when the disk is full?** It gets 507, since the store's reserve
  takes only small changes, and a stack trace is too much. Unless the worker sends a shorter one, the
  lease runs out and the chore runs again. The server could cut the message short instead.
- **How long are finished jobs kept?** For good, with their payloads and histories, on disk.

## Rules that must always hold
1. A job that waits out a pause loses none of its attempts.
2. A paused kind has at most one trial job out at a time, and hands out nothing else.
3. Every submitted job is counted as exactly one of waiting, running, done or parked. None is lost.
4. A job is with one worker at a time, and a job that's done never runs again.
5. A job waits longer for each attempt that it has used up, to a limit of an hour, and is parked when
   it has none left.
6. Every attempt that has ended is in its job's history, and is never rewritten. The history has
   nothing else, and each row says what really became of its attempt.
7. Only a failure pauses a kind, and only a successful trial reopens it.
8. A lease lasts until its worker reports or its time is up, and isn't handed out again after that.
9. A job keeps its payload and the terms that it was submitted with. Only a revival gives it attempts
   back, and it's never parked for too many failures while it has some left.
10. A producer is never shown another producer's job, or told whether an id is in use.

## Other rules
- Of ready jobs with the same priority, the one that has been ready longest goes first. A retried or
  revived job joins the back of that line. Priority is strict, so urgent jobs can starve the others.
- Against a worker's other kinds, a trial has the priority of its kind's most urgent ready job, and
  joins the line when it falls due.
- A trial's job has to be ready, so a trial can be later than 30 seconds if every job is delayed.
- The failure that starts a pause isn't excused. An excused permanent failure still parks its job.
- An attempt that began before a pause has no say in ending it, or in starting the next.
- Leases can't be extended. A trial whose worker has died holds up its kind until its lease ends,
  which can be a day later.
- Any parked job can be revived, whatever parked it. Its delays start over, and its attempts' numbers
  go on from where they were.
- A report that's sent again gets the job as it is now. One with another outcome gets 409.
- A request that's sent again with its `Idempotency-Key` gets its first reply, which shows the job as
  it was then. That includes a claim's 204. The one exception is a claim whose lease has ended.
- An expired attempt's `ended_at`, and its job's delay, go by when the server took the job back. After
  downtime, that's later than the lease's end.
- Producers share the kinds and the counter that ids start with. So at the limit on kinds, one can
  tell which kinds exist, and its own ids can show that others are submitting at the same moment.
- A kind's name is 1 to 100 ASCII letters, digits or any of `_-.:`, and starts with a letter. A kind
  begins with its first job and is never removed. Past 10,000 kinds, a new one gets 409.
- A payload is passed on as it was written, apart from the whitespace between its tokens. One that
  repeats a key in an object, or is nested more than 10,000 deep, gets 400.
