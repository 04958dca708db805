# Notes

## Open questions
None.

## Rules that must always hold
1. Every submitted job is counted as exactly one of waiting, running, done or parked. None is lost,
   and each keeps its payload and the terms that it was submitted with.
2. A job is leased to one worker at a time, and a job that's done never runs again. A lease lasts
   until its worker reports, its time is up or an operator parks its job, and isn't handed out again
   after that.
3. A job waits longer for each attempt that it has used up, to a limit of an hour. It's parked when it
   has none left, and never for too many failures while it has some. Only a revival gives any back.
4. Every attempt that has ended is in its job's history, and is never rewritten. The history has
   nothing else, and each row says what really became of its attempt.
5. A job that waits out a pause or a hold loses none of its attempts, even if it was running.
6. A paused kind has at most one trial job out at a time, and hands out nothing else. A held kind
   hands out no job.
7. Only a failure pauses a kind, and only a successful trial reopens it.
8. Trials never neglect the old jobs. Of any two trials in a row in one pause, at least one goes to
   the job that has been ready longest.
9. A lease that runs out while the server is down, or is taken back 30 seconds late or more, costs its
   job no attempt and never pauses a kind.
10. Parking by an operator never costs a job an attempt, and never pauses or reopens a kind.
11. A call for many jobs changes only jobs that match, and makes all of its changes or none.
12. Every submission that's accepted leaves a waiting job of its kind, with its `unique_key` if it has
    one. A repeat with an `Idempotency-Key` is the same submission, so its job may have run since.
13. A submission makes no job while its producer has one waiting with the same kind and `unique_key`.
    One that gets 200 changes no job and no count.
14. A producer is never shown another producer's job, or told whether an id is in use.
15. A request with a filter that its route doesn't take changes nothing, and lists nothing.
16. While the store's reserve lasts, a timely report from a lease's worker, with a message of up to
    500 bytes, is taken.

## Other rules
These are the ones that neither SPEC.md nor README.md gives.

### Order
- A retried or revived job joins the back of its priority's line, and those that are revived together
  join it in the order of their submission. Priority is strict, so urgent jobs can starve the others.
- Against a worker's other kinds, a trial joins the line when it falls due, whichever job it goes to.
- Jobs are listed by kind, and then in the order that they arrived.

### Pauses and trials
- Permanent failures count toward a pause. The failure that starts a pause isn't excused.
- A trial's job has to be ready, so a trial can be later than 30 seconds if every job is delayed.
- For an odd trial, a revived job has been attempted, unless it was parked before it ever ran. It then
  goes by when it was submitted.
- Every trial that goes out takes a number, however it ends, and the numbering survives a restart. A
  pause that was saved before trials were numbered goes on from 1.
- There's no limit on a job's failed trials. So a kind whose every job always fails temporarily stays
  paused, and parks none of them by itself.
- A trial whose worker has died blocks its kind until its lease ends, which can be a day later, or
  until an operator parks its job.

### Attempts
- An excused permanent failure still parks its job.
- A report that's sent again with another outcome gets 409. With another message, the first is kept.
- Until the server has taken back a lease that has run out, its job is still running. So it's no match
  for a `unique_key`, and parking it ends the attempt as `stopped`.
- An expired attempt's `ended_at`, and its job's delay, go by when the server took the job back.
- The server has started once its data is open, so the time that it takes to open counts as downtime.
- A revived job's delays start over, and its attempts' numbers go on from where they were.

### Requests
- A kind's name is 1 to 100 ASCII letters, digits or any of `_-.:`, and starts with a letter. A kind
  begins with its first job. Past 10,000 kinds, a new one gets 409.
- A payload is passed on as it was written, apart from the whitespace between its tokens. One that
  repeats a key in an object, or is nested more than 10,000 deep, gets 400.
- Each caller's `Idempotency-Key`s are their own. One that's used again with another body gets 409
  `key_reused`.
- A call for many jobs gets 400 if it has no body. A `producer` that nobody has, or a range of times
  that's empty, matches no job.
- A `GET` with a body gets 400, except at `/healthz`. Its body can't be read, so one of two bytes is
  taken for `{}`, and let through.
- Producers share the counter that ids start with, so a producer's own ids can show that others are
  submitting at the same moment. At the limit on kinds, it can also tell which exist.

### The clock
- If the clock is set forward, leases end early. If it's set back, a job, a trial or a lease's end
  waits until the clock reaches its time again.
- The newest job is the one with the latest `submitted_at`, and of equals, the last to arrive. The
  earliest submitted is the other way round.
