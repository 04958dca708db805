# Reviews

## 2027-01-06, at 339c843 (after unique keys)
One small bug. No job was lost, run twice or miscounted, and nothing panicked.

### Bug: on a full disk, a short report can be refused if it has an `Idempotency-Key`
Seen in a scene, on the simulated disk.
- **Input.** Submit a `mail` job whose `unique_key` is 200 `x`s, and claim it. Call `fill_disk()`, from
  src/faults.tests. Report `temporary_failure` with a 200-byte `message` and a 36-byte
  `Idempotency-Key`, as a worker would whose client puts one on every write.
- **Right answer.** 200, and the job is waiting. README.md says that running jobs still end by a report
  while the reserve lasts, and excepts only a `message` of over 500 bytes.
- **What it did.** 507, and the job stayed running. The reserve wasn't spent, since a 100-byte message
  was then taken. With a 100-byte kind and 20 earlier successes, even an empty message got 507, so
  README.md's advice to shorten it doesn't always help. 500 bytes were taken with no `Idempotency-Key`,
  with a 10-byte `unique_key`, or with the outcome `success`.

### For the owner to decide
Each was seen in a run. They follow from rules or limits that are written down, but could hurt a user.
1. **Clearing a bad batch can park a good chore.** Submit a broken job with the key `a`, and hold the
   kind. After time T, submit a good one with that key, which gets 200. Parking with `submitted_before`
   T parks the only job, so the good request isn't done, and the job shows no sign of it. README.md
   offers that filter as the way to spare good jobs.
2. **A broken job swallows its own correction.** Ten broken jobs with keys paused their kind. Three
   rounds of mended submissions with those keys all got 200, and each trial carried a broken payload.
   Trials are free, so this lasts until an operator parks them or a job with another key arrives.
   Likewise, a submission with priority 100 and `max_attempts` 100 got a delayed job with one attempt
   left, which one more failure parked.
3. **Keys don't match across producers.** `shop` and `blog` each got 201 for one kind and key, where
   the ticket's words give the second 200. This is the open question in NOTES.md.
4. **Parking many jobs can stop working altogether.** With 100,000 waiting jobs from 4,000 producers,
   each with 25 different counts of `attempts`, ten calls out of ten got 422 `over_cpu`, and each held
   up claims for a second. Filtering to one producer's 25 jobs didn't help. The first 422 came at 19
   counts. README.md says only that the call gets slower. It isn't listed as a bug, since one team is
   unlikely to have so many producers.
5. **An outage of the server can still park jobs.** Twelve jobs with `max_attempts` 1 had 4-second
   leases. With the server down for 2.5 seconds and no report sent afterward, ten were parked and the
   kind paused. The same happened with the process frozen for 5 seconds, as on a suspended machine,
   though no worker could have reported then.
6. **A wrong clock now strands later submissions too.** A job with a key was submitted while the
   simulated clock was a year fast. Once that was put right, a submission with its key got 200 and a
   claim got 204. Parking and reviving the job freed it. A kind paused at that time had no trial due
   for a year.
7. **One producer can use up the kinds.** After `shop` had made 10,000, `blog` got 409 for a new one.

### Tried, with no bug found
- 123,000 random steps on the built program, against a separate model of the rules: keys, claims,
  reports, holds, parking, filters and paged lists, through 197 pauses, 291 trials and 204 kills.
- 20 producers' connections and 8 workers' racing over 40 keys, through 20 restarts. Each of 53,631
  accepted submissions was followed by a run of its job, each job ran once, and repeats got their first
  replies.
- Keys with NULs, prefixes of each other, other cases and Unicode forms. Odd, deepest and largest
  payloads, odd times and filters, foreign cursors, and a history of 500 of the longest messages.
- Every route as a stranger and in each role, and another worker's attempt and `Idempotency-Key`.
- 300,000 jobs with keys, parked, revived and listed. No batch took over 0.24 seconds. A claim on 100
  kinds with delayed jobs at every priority took 0.11.
- Leases that ran out in downtime, a second server on the same data, and data that was reached by a
  link, cut short, or replaced while in use.

### What's called proved
Two slips, planted in a copy, passed the proofs of `take_submission` and `hides_others_jobs`.
Neither is in the program, but README.md should say where those proofs stop.
- A submission replied 201 with a wrong id and saved nothing, when a job of its kind and key was waiting.
- `GET /jobs/ID` showed a producer its kind's count of jobs, and a part of another job's history.

## 2027-01-06, at 8735dd3 (a second look at the same code)
No new bug. The one above is still open.

### For the owner to decide
Each was seen in a run. None breaks a written rule, but each could hurt a user.
1. **README.md's commands for a bad batch miss running jobs past the first 100.** With 2,500 broken
   jobs, 150 of them running, the commands left 50 running, since they read one page of the list. Once
   those failed, they were back in line in the released kind. The last command also revived a later job
   of that producer's, which a permanent failure had parked.
2. **A filter in the URL can be ignored without a word.** `POST /kinds/q/park?producer=blog` with `{}`
   parked `shop`'s three jobs as well as `blog`'s two. `GET /jobs?state=waiting` lists every kind if
   `kind` is empty or misspelled, and ignores `producer`. README.md feeds such a list to a loop that
   parks. A misspelled filter in a body gets 400.
3. **A disk that refuses every write parks jobs whose work succeeded.** On the simulated disk, twelve
   jobs with `max_attempts` 1 reported `success` in time, and got 507. Their 60-second leases ran out,
   while `/healthz` gave 200. When the disk came back, ten were parked and the kind paused. Had the
   server been down for that time, all twelve would have been excused.
4. **A job can be parked though no worker ever saw it.** A worker sent 30 claims, and hung up on each
   without reading the reply or retrying. Ten jobs with `max_attempts` 1 were parked, and the kind paused.
5. **One broken worker can pause a healthy kind.** It failed ten jobs at once while another worker had
   50 out. All 50 then succeeded, and the kind was still paused, waiting for its trial.
6. **A report can be refused for its message alone.** A `success` got 400 when its `message` had half of
   a surrogate pair, as when JavaScript cuts a text inside an emoji. A payload may have one.
7. **A briefly fast clock forgets `Idempotency-Key`s.** The simulated clock was two days fast for five
   minutes. Once it was put right, a five-minute-old submission was sent again, and made a second job.
8. **The log doesn't say which kind an operator held, released or parked.** Its line reads
   `POST /kinds/:name/hold caller operator on -`, and the API doesn't show who held a kind either.

### Tried, with no bug found
- Data from four earlier builds (f0266a0, 7f18050, e159abf and b43ec33), after a kill and a clean stop.
  Jobs, histories, pauses, leases, repeats and the order of claims all carried over. Going back either
  worked or was refused with the data unharmed.
- An upgrade of 300,000 jobs that was interrupted four times. Leases that ran out meanwhile were excused.
- Working off those 300,000, and then running 90,000 jobs under one `unique_key`, with no slowing down.
- 100,000 leases that ended within a second. All were taken back in 20 seconds, while submissions took
  about 2 ms.
- 3 GB of payloads, 3,000 callers at once, and 250 KB payloads with 256 MB of memory. None was refused.
  450,000 empty polls with an `Idempotency-Key` each added 145 MB to the data.
- 15 stops by SIGTERM or SIGINT while busy, where each of 20,202 jobs ran once. Copies of the live data
  all opened. A flipped bit in a file gave no wrong job, only a 500 or a refusal to start.
- Odd `Idempotency-Key`s, kinds' names in paths, attempts' numbers and bodies. Tokens that were added,
  renamed or malformed, and names that swapped roles across a restart.
- In scenes: 3,000 failed trials of one job through ten power cuts, a clock set back by 50 seconds, and
  on a full disk, 1,500 reports and callers with 255-byte names.
