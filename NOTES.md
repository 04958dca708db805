# Notes

## Open questions
None.

## Rules that must always hold
1. A job that waits out a pause loses none of its attempts.
2. A paused kind has at most one trial job out at a time, and hands out nothing else.
3. Every submitted job is counted as exactly one of waiting, running, done or parked. None is lost.
4. A job is leased to one worker at a time, and a job that's done never runs again.
5. A job waits longer for each attempt that it has used up, to a limit of an hour, and is parked when
   it has none left.
6. Every attempt that has ended is in its job's history, and is never rewritten. The history has
   nothing else, and each row says what really became of its attempt.
7. Only a failure pauses a kind, and only a successful trial reopens it.
8. A lease lasts until its worker reports, its time is up or an operator parks its job, and isn't
   handed out again after that.
9. A job keeps its payload and the terms that it was submitted with. Only a revival gives it attempts
   back, and it's never parked for too many failures while it has some left.
10. A producer is never shown another producer's job, or told whether an id is in use.
11. Trials never neglect the old jobs. Of any two trials in a row in one pause, at least one goes to
    the job that has been ready longest.
12. A lease that runs out while the server is down costs its job no attempt, and never pauses a kind.
13. A held kind hands out no job, and a hold costs no job an attempt.
14. Parking by an operator never loses a job, costs it an attempt, or pauses or reopens a kind.
15. A call for many jobs changes only jobs that match, and makes all of its changes or none.
16. A submission that gets 200 changes no job and no count.
17. Every submission that's accepted leaves a waiting job of its kind, with its `unique_key` if it has
    one. A repeat with an `Idempotency-Key` is the same submission, so its job may have run since.
18. A submission makes no job while its producer has one waiting with the same kind and `unique_key`.
19. A request with a filter that its route doesn't take changes nothing, and lists nothing.
20. A lease that's taken back 30 seconds late or more costs its job no attempt, and never pauses a
    kind.
21. While the store's reserve lasts, a timely report from a lease's worker, with a message of up to
    500 bytes, is taken.

## Other rules
- Of ready jobs with the same priority, the one that has been ready longest goes first. A retried or
  revived job joins the back of that line, and those that are revived together join it in the order
  of their submission. Priority is strict, so urgent jobs can starve the others.
- The trials of each pause are numbered from 1. An odd one goes to the kind's most recently submitted
  job that's ready and has never been attempted, whatever its priority. A revived job has been
  attempted, unless it was parked before it ever ran, and then it goes by when it was submitted. An
  even one, or an odd one with no such job, goes to the job that has been ready longest.
- Every trial that goes out takes a number, however it ends, and the numbering survives a restart. A
  pause that was saved before trials were numbered goes on from 1.
- Against a worker's other kinds, a trial has the priority of its kind's most urgent ready job, and
  joins the line when it falls due, whichever job it goes to. So it may go ahead of a healthy kind's
  jobs.
- A failed trial is free, however many a job has had. So a kind whose every job always fails
  temporarily stays paused, and parks none of them by itself.
- Permanent failures count toward a pause, and one successful trial reopens a kind.
- A trial's job has to be ready, so a trial can be later than 30 seconds if every job is delayed.
- The failure that starts a pause isn't excused. An excused permanent failure still parks its job.
- An attempt that began before a pause has no say in ending it, or in starting the next.
- An attempt that's still running when the server starts, and whose lease's time is already up, ends
  as an excused `lease_expired`. It isn't one of its kind's recent attempts, but if it was a trial,
  it's a failed one. A late report gets 409. A lease that still has time is an ordinary one.
- An attempt that's taken back 30 seconds or more after its lease's time was up ends in the same way,
  whatever made it late.
- The server has started once its data is open, so the time that it takes to open counts as downtime.
- Leases can't be extended. A trial whose worker has died holds up its kind until its lease ends,
  which can be a day later, or until an operator parks its job.
- An attempt that overlaps a hold, however briefly, is excused and isn't one of its kind's recent
  attempts, even if it succeeds. A permanent failure still parks its job.
- Holding and releasing leave a kind's recent attempts, its pause and its trials alone. A trial that
  falls due during a hold goes out after the release, and one that's already out ends as usual.
- A claim that's sent again during a hold still gets its lease, since that job is already out.
- Parking a running job ends its attempt as an excused `stopped`. It isn't one of its kind's recent
  attempts, but if it was a trial, it's a failed one. That also goes for a job whose lease has run
  out, even in downtime, if it's parked before the server has taken it back.
- A call for many jobs changes at most 1,000, the earliest submitted first. A filter that's `null`
  gets 400, and so does a call with no body, so that a slip can't match every job. A `producer` that
  nobody has, or a range of times that's empty, matches no job.
- By rule 19, a `GET` with a body gets 400, except at `/healthz`. Its body can't be read, so one of two
  bytes is taken for `{}`, and let through.
- Any parked job can be revived, whatever parked it. Its delays start over, and its attempts' numbers
  go on from where they were.
- A submission that matches several waiting jobs gets the earliest submitted, ready or not. Retries
  and revivals pay no heed to a `unique_key`. A job whose lease has run out is no match until the
  server has taken it back.
- A report that's sent again gets the job as it is now. One with another outcome gets 409.
- A request that's sent again with its `Idempotency-Key` gets its first reply, which shows the job as
  it was then. That includes a claim's 204. But a report ignores its key, and a claim whose lease has
  ended gets 409 `lease_ended`.
- An expired attempt's `ended_at`, and its job's delay, go by when the server took the job back. After
  downtime, that's later than the lease's end.
- Times are dates on the machine's clock. If it's set forward, leases end early, and those that it
  passes by 30 seconds or more are excused. If it's set back, a job, a trial or a lease's end waits
  until the clock reaches its time again. The most recently submitted job is the one with the latest
  `submitted_at`, and of equals, the last to arrive. The earliest submitted is the other way round.
- Producers trust each other, and share the kinds and the counter that ids start with. One can pause
  a kind for all of them, or use up the kinds. At the limit on kinds it can tell which exist, and its
  own ids can show that others are submitting at the same moment.
- On a full disk, a report with a long message gets 507. The message isn't cut short.
- Finished jobs are kept for good, with their payloads and histories.
- A kind's name is 1 to 100 ASCII letters, digits or any of `_-.:`, and starts with a letter. A kind
  begins with its first job and is never removed. Past 10,000 kinds, a new one gets 409.
- A payload is passed on as it was written, apart from the whitespace between its tokens. One that
  repeats a key in an object, or is nested more than 10,000 deep, gets 400.
