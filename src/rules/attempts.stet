// What's promised about how many attempts a job has left, and how long it waits for the next.
part of state

fn attempt_rules(before: State, after: State, edit tx: Tx) {
  attempts_exact = after.jobs.all_changes(before.jobs, (_, old_job, new_job) => {
    job = new_job else return true
    was = old_job else return job.attempts_left == job.max_attempts
    job.attempts_left == match (was.stage(), job.stage()) {
      (:running, :waiting | :parked) if not is_excused(before, after, was, job, tx.now) =>
        was.attempts_left - 1
      (:parked, :waiting) => job.max_attempts
      else => was.attempts_left
    }
  })

  kept_attempts_exact =
    tx.keeps_rule("a failure costs one attempt, and only a revival gives any back", attempts_exact)
  proved require kept_attempts_exact

  // That a job with none left is parked is in the type Job.
  parked_when_spent = after.jobs.all_changes(before.jobs, (_, _, new_job) => {
    job = new_job else return true
    job.status != :parked(:too_many_failures) or job.attempts_left == 0
  })

  kept_parked_when_spent =
    tx.keeps_rule("a job with attempts left hasn't failed too often", parked_when_spent)
  proved require kept_parked_when_spent

  delays_grow = after.jobs.all_changes(before.jobs, (_, old_job, new_job) => {
    was = old_job else return true
    some(:waiting(ready_at)) = new_job?.status else return true
    if was.stage() != :running { return true }
    ready_at == tx.now + promised_delay(was.max_attempts - was.attempts_left)
  })

  kept_delays = tx.keeps_rule("a job that keeps failing waits longer each time", delays_grow)
  proved require kept_delays
}

// A second copy of the excuses in queue.stet's `end_attempt`.
fn is_excused(before: State, after: State, running_job: Job, job: Job, now: Moment) -> Bool {
  not before.has_run_outside_pauses(running_job)
    or not before.has_run_outside_holds(running_job)
    or after.has_lapsed_while_down(running_job)
    or is_30_seconds_past_its_lease(running_job, now)
    or gets_parked_for_operator(running_job, job)
}

// A second copy of job.stet's `retry_delay`, with README.md's numbers written out.
table promised_delay(attempts_used: Int) -> Duration {
  0    => 10s
  1    => 20s
  2    => 40s
  3    => 80s
  4    => 160s
  5    => 320s
  6    => 640s
  7    => 1280s
  8    => 2560s
  else => 1h
}
