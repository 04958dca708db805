# Reviews

## 2027-01-06, at 339c843 (after unique keys)
One small bug. No job was lost, run twice or miscounted, and nothing panicked.

### Bug: on a full disk, a short report can be refused if it has an `Idempotency-Key`
Seen in a scene, on the simulated disk.
- **Input.** Submit a `mail` job whose `unique_key` is 200 `x`s, and claim it. Call `fill_disk()`, from
  src/faults.tests. Report `temporary_failure` with a 200-byte `message` and a 36-byte
  `Idempotency-Key`, as a worker would whose client puts one on every write.
- **Right answer.** 200, and the job is waiting. README.md says that running jobs still end by a report
  while the reserve lasts, and excepts only a `message` of over 500 bytes.
- **What it did.** 507, and the job stayed running. The reserve wasn't spent, since a 100-byte message
  was then taken. With a 100-byte kind and 20 earlier successes, even an empty message got 507, so
  README.md's advice to shorten it doesn't always help. 500 bytes were taken with no `Idempotency-Key`,
  with a 10-byte `unique_key`, or with the outcome `success`.

### For the owner to decide
Each was seen in a run. They follow from rules or limits that are written down, but could hurt a user.
1. **Clearing a bad batch can park a good chore.** Submit a broken job with the key `a`, and hold the
   kind. After time T, submit a good one with that key, which gets 200. Parking with `submitted_before`
   T parks the only job, so the good request isn't done, and the job shows no sign of it. README.md
   offers that filter as the way to spare good jobs.
2. **A broken job swallows its own correction.** Ten broken jobs with keys paused their kind. Three
   rounds of mended submissions with those keys all got 200, and each trial carried a broken payload.
   Trials are free, so this lasts until an operator parks them or a job with another key arrives.
   Likewise, a submission with priority 100 and `max_attempts` 100 got a delayed job with one attempt
   left, which one more failure parked.
3. **Keys don't match across producers.** `shop` and `blog` each got 201 for one kind and key, where
   the ticket's words give the second 200. This is the open question in NOTES.md.
4. **Parking many jobs can stop working altogether.** With 100,000 waiting jobs from 4,000 producers,
   each with 25 different counts of `attempts`, ten calls out of ten got 422 `over_cpu`, and each held
   up claims for a second. Filtering to one producer's 25 jobs didn't help. The first 422 came at 19
   counts. README.md says only that the call gets slower. It isn't listed as a bug, since one team is
   unlikely to have so many producers.
5. **An outage of the server can still park jobs.** Twelve jobs with `max_attempts` 1 had 4-second
   leases. With the server down for 2.5 seconds and no report sent afterward, ten were parked and the
   kind paused. The same happened with the process frozen for 5 seconds, as on a suspended machine,
   though no worker could have reported then.
6. **A wrong clock now strands later submissions too.** A job with a key was submitted while the
   simulated clock was a year fast. Once that was put right, a submission with its key got 200 and a
   claim got 204. Parking and reviving the job freed it. A kind paused at that time had no trial due
   for a year.
7. **One producer can use up the kinds.** After `shop` had made 10,000, `blog` got 409 for a new one.

### Tried, with no bug found
- 123,000 random steps on the built program, against a separate model of the rules: keys, claims,
  reports, holds, parking, filters and paged lists, through 197 pauses, 291 trials and 204 kills.
- 20 producers' connections and 8 workers' racing over 40 keys, through 20 restarts. Each of 53,631
  accepted submissions was followed by a run of its job, each job ran once, and repeats got their first
  replies.
- Keys with NULs, prefixes of each other, other cases and Unicode forms. Odd, deepest and largest
  payloads, odd times and filters, foreign cursors, and a history of 500 of the longest messages.
- Every route as a stranger and in each role, and another worker's attempt and `Idempotency-Key`.
- 300,000 jobs with keys, parked, revived and listed. No batch took over 0.24 seconds. A claim on 100
  kinds with delayed jobs at every priority took 0.11.
- Leases that ran out in downtime, a second server on the same data, and data that was reached by a
  link, cut short, or replaced while in use.

### What's called proved
Two slips, planted in a copy, passed the proofs of `take_submission` and `hides_others_jobs`.
Neither is in the program, but README.md should say where those proofs stop.
- A submission replied 201 with a wrong id and saved nothing, when a job of its kind and key was waiting.
- `GET /jobs/ID` showed a producer its kind's count of jobs, and a part of another job's history.
