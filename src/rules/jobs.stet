// What's promised about every job: it's kept as it was submitted, counted once, and moved one step
// at a time.
part of state

fn job_rules(before: State, after: State, edit tx: Tx) {
  none_lost = after.jobs.all_changes(before.jobs, (_, _, new_job) => new_job is not none)
  kept_none_lost = tx.keeps_rule("no job is lost", none_lost)
  proved require kept_none_lost

  payloads_fixed = after.payloads.all_old_rows(before.payloads, _ => false)
  kept_payloads_fixed = tx.keeps_rule("a payload never changes", payloads_fixed)
  proved require kept_payloads_fixed

  paired = after.jobs.all_changes(
    before.jobs,
    (id, old_job, _) => old_job is not none or after.payloads.has(id),
  ) and after.payloads.all_changes(before.payloads, (id, _, _) => after.jobs.has(id))
  kept_paired = tx.keeps_rule("a job and its payload are saved together", paired)
  proved require kept_paired

  terms_fixed = after.jobs.all_changes(before.jobs, (_, old_job, new_job) => {
    job = new_job else return true
    was = old_job else return job.producer == tx.user_id and job.submitted_at == tx.now
    job.kind == was.kind
      and job.priority == was.priority
      and job.max_attempts == was.max_attempts
      and job.unique_key == was.unique_key
      and job.producer == was.producer
      and job.submitted_at == was.submitted_at
  })

  kept_terms = tx.keeps_rule("a job keeps the terms that its producer gave it", terms_fixed)
  proved require kept_terms

  // A proof can't follow an index on disk, so this rule is only checked.
  queued_once = after.jobs.all_changes(before.jobs, (_, old_job, new_job) => {
    job = new_job else return true
    key = job.unique_key else return true
    old_job is not none or before.earliest_waiting(job.kind, job.producer, key) is none
  })

  tx.guard_rule("a chore that's already waiting isn't queued again", queued_once)

  counted_once = counts_follow(before, after, :waiting)
    and counts_follow(before, after, :running)
    and counts_follow(before, after, :done)
    and counts_follow(before, after, :parked)
    and after.jobs.totals_match(
      before.jobs,
      key: job => job.kind,
      amount: _ => 1,
      totals: after.kinds,
      totals_before: before.kinds,
      total: kind => kind.submitted,
    )
  kept_counted_once = tx.keeps_rule("every submitted job is counted exactly once", counted_once)
  proved require kept_counted_once

  in_order = after.jobs.all_changes(before.jobs, (_, old_job, new_job) => {
    job = new_job else return true
    was = old_job else return job.stage() == :waiting and job.attempts == 0
    is_one_step(was, job, tx.now)
  })

  kept_in_order =
    tx.keeps_rule("a job has one worker at a time, and never runs once it's done", in_order)
  proved require kept_in_order
}

// Returns whether each kind's count for this stage has moved by as much as its jobs have.
inline fn counts_follow(before: State, after: State, stage: Stage) -> Bool {
  after.jobs.totals_match(
    before.jobs,
    key: job => job.kind,
    amount: job => if job.stage() == stage { 1 } else { 0 },
    totals: after.kinds,
    totals_before: before.kinds,
    total: kind => kind.counts.at(stage),
  )
}

fn is_one_step(was: Job, job: Job, now: Moment) -> Bool {
  match (was.status, job.status) {
    (:waiting(ready_at), :running(_)) => ready_at <= now and job.attempts == was.attempts + 1
    (:running(_), :waiting(_) | :done | :parked(_))
      | (:waiting(_), :parked(:operator))
      | (:parked(_), :waiting(_)) => job.attempts == was.attempts
    else => job == was
  }
}
