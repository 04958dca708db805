// What's promised about a kind that an operator holds.
part of state

fn hold_rules(before: State, after: State, edit tx: Tx) {
  none_from_held = after.jobs.all_changes(before.jobs, (_, old_job, new_job) => {
    job = new_job else return true
    job.stage() != :running or old_job?.stage() == :running or before.has_run_outside_holds(job)
  })

  kept_none_from_held = tx.keeps_rule("a held kind hands out no job", none_from_held)
  proved require kept_none_from_held

  hold_free = is_free_for_both(before, after, was => {
    was.stage() == :running and not before.has_run_outside_holds(was)
  })

  kept_hold_free = tx.keeps_rule("a hold counts against neither a job nor its kind", hold_free)
  proved require kept_hold_free

  // `has_run_outside_holds` finds past holds by this number.
  holds_counted = after.kinds.all_changes(before.kinds, (_, old_kind, new_kind) => {
    kind = new_kind else return true
    was = old_kind else Kind {}
    kind.holds - was.holds == if kind.is_held and not was.is_held { 1 } else { 0 }
  })

  kept_holds = tx.keeps_rule("every hold is counted", holds_counted)
  proved require kept_holds

  hold_alone = after.kinds.all_changes(before.kinds, (_, old_kind, new_kind) => {
    kind = new_kind else return true
    was = old_kind else return not kind.is_held
    kind.is_held == was.is_held or (kind.circuit == was.circuit and kind.counts == was.counts)
  })

  kept_hold_alone = tx.keeps_rule("a hold or a release changes nothing else", hold_alone)
  proved require kept_hold_alone
}

// Returns whether the job is running, and its kind hasn't been held at any time since it started.
// It's a second copy of `Kind.was_held_during`.
fn State.has_run_outside_holds(self, job: Job) -> Bool {
  :running(lease) = job.status else return false
  @kinds.get(job.kind) is some(kind) and not kind.is_held and kind.holds == lease.holds
}
