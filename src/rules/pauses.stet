// What's promised about a paused kind and its trials.
part of state

fn pause_rules(before: State, after: State, edit tx: Tx) {
  trials_follow = after.jobs.totals_match(
    before.jobs,
    key: job => job.kind,
    amount: job => if job.is_trial() { 1 } else { 0 },
    totals: after.kinds,
    totals_before: before.kinds,
    total: kind => if kind.circuit.mode is :on_trial(_) { 1 } else { 0 },
  )
  kept_trials_follow = tx.keeps_rule("a kind has at most one trial out", trials_follow)
  proved require kept_trials_follow

  only_trials = after.jobs.all_changes(before.jobs, (_, old_job, new_job) => {
    job = new_job else return true
    has_started = job.stage() == :running and old_job?.stage() != :running
    not has_started
      or if before.is_paused(job.kind) {
        job.is_trial()
      } else {
        before.has_run_outside_pauses(job)
      }
  })

  kept_only_trials = tx.keeps_rule("a paused kind hands out only trials", only_trials)
  proved require kept_only_trials

  attempts_kept = all_job_edits(before, after, (was, job) => {
    job.attempts_left >= was.attempts_left or before.has_run_outside_pauses(was)
  })

  kept_attempts = tx.keeps_rule("a pause costs no job an attempt", attempts_kept)
  proved require kept_attempts

  // `has_run_outside_pauses` finds past pauses by this number.
  pauses_counted = after.kinds.all_changes(before.kinds, (name, old_kind, new_kind) => {
    kind = new_kind else return false
    has_paused = not before.is_paused(name) and kind.circuit.mode is not :active(_)
    kind.circuit.pauses - (old_kind?.circuit.pauses else 0) == if has_paused { 1 } else { 0 }
  })

  kept_pauses = tx.keeps_rule("every pause is counted", pauses_counted)
  proved require kept_pauses

  // The counts follow the jobs, so this means that an attempt has ended, and not in success.
  paused_by_failure = after.kinds.all_changes(before.kinds, (name, old_kind, new_kind) => {
    if before.is_paused(name) or not after.is_paused(name) { return true }
    was = old_kind else return false
    kind = new_kind else return false
    kind.counts.running < was.counts.running and kind.counts.done == was.counts.done
  })

  kept_paused = tx.keeps_rule("only a failure pauses a kind", paused_by_failure)
  proved require kept_paused

  reopened_by_trial = after.kinds.all_changes(before.kinds, (name, old_kind, _) => {
    if not before.is_paused(name) or after.is_paused(name) { return true }
    some(:on_trial(id)) = old_kind?.circuit.mode else return false
    before.is_trial_of(name, id) and after.jobs.get(id)?.status == :done
  })

  kept_reopened = tx.keeps_rule("only a successful trial reopens a kind", reopened_by_trial)
  proved require kept_reopened
}

fn trial_rules(before: State, after: State, edit tx: Tx) {
  trials_in_turn = after.kinds.all_changes(before.kinds, (name, old_kind, new_kind) => {
    kind = new_kind else return true
    was = old_kind?.circuit.mode else :active([])
    match (was, kind.circuit.mode) {
      (_, :active(_)) => true
      (:active(_), :paused(trial_at)) => trial_at == tx.now + 30s
      (:paused(trial_at), :on_trial(id)) => trial_at <= tx.now and after.is_trial_of(name, id)
      (:on_trial(id), :paused(trial_at)) =>
        trial_at == tx.now + 30s and after.jobs.get(id)?.status is some(:waiting(_) | :parked(_))
      else => kind.circuit.mode == was
    }
  })

  kept_trials_in_turn = tx.keeps_rule(
    "a trial falls due 30 seconds after the pause or the last failed trial",
    trials_in_turn,
  )
  proved require kept_trials_in_turn

  trials_numbered = after.kinds.all_changes(before.kinds, (_, old_kind, new_kind) => {
    kind = new_kind else return true
    was = old_kind else Kind {}
    kind.circuit.trials == match (was.circuit.mode, kind.circuit.mode) {
      (:active(_), :paused(_)) => 0
      (:paused(_), :on_trial(_)) => was.circuit.trials + 1
      else => was.circuit.trials
    }
  })

  kept_trials_numbered =
    tx.keeps_rule("the trials of each pause are numbered from 1", trials_numbered)
  proved require kept_trials_numbered

  // Of two trials in a row, one has an even number. A proof can't follow an index on disk, so
  // this rule is only checked.
  oldest_served = after.jobs.all_changes(before.jobs, (id, _, new_job) => {
    job = new_job else return true
    if not job.is_trial() or before.is_trial_of(job.kind, id) { return true }
    kind = after.kinds.get(job.kind) else return false
    kind.circuit.trials % 2 == 1
      or before.jobs.all_by(it => it.by_age).under(job.kind).limit(1).keys() == [id]
  })

  tx.guard_rule("every other trial goes to the job that has been ready longest", oldest_served)
}

fn State.is_paused(self, kind_name: Str) -> Bool {
  @kinds.get(kind_name) is some(kind) and kind.circuit.mode is not :active(_)
}

fn State.is_trial_of(self, kind_name: Str, id: Str) -> Bool {
  @jobs.get(id) is some(job) and job.kind == kind_name and job.is_trial()
}

// Returns whether the job is running, and its kind hasn't been paused at any time since it started.
// It's a second copy of `Circuit.was_paused_during`.
fn State.has_run_outside_pauses(self, job: Job) -> Bool {
  :running(lease) = job.status else return false
  :ordinary(pauses_then) = lease.permit else return false
  not @is_paused(job.kind) and @kinds.get(job.kind)?.circuit.pauses == pauses_then
}
