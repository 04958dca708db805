// What's promised about a lease: who gets it, how it ends, and when running out costs nothing.
part of state

fn lease_rules(before: State, after: State, edit tx: Tx) {
  leases_granted = after.jobs.all_changes(before.jobs, (_, old_job, new_job) => {
    some(:running(lease)) = new_job?.status else return true
    old_job?.stage() == :running
      or (lease.worker == tx.user_id
        and lease.started_at == tx.now
        and tx.now < lease.ends_at
        and lease.server_started_at == after.server_started_at)
  })

  // By `history_rules`, a lease can't end without a new row in the history.
  leases_honored = after.history.all_changes(before.history, (_, _, new_attempt) => {
    attempt = new_attempt else return true
    if attempt.outcome == :stopped { return true }  // Its job is parked for `operator`.
    if attempt.outcome == :lease_expired { return tx.now >= attempt.lease.ends_at }
    tx.now < attempt.lease.ends_at and tx.user_id == attempt.lease.worker
  })

  kept_leases = tx.keeps_rule(
    "a lease lasts until its worker reports, its time is up or its job is parked",
    leases_granted and leases_honored,
  )
  proved require kept_leases

  downtime_free = is_free_for_both(before, after, was => after.has_lapsed_while_down(was))
  kept_downtime_free =
    tx.keeps_rule("downtime counts against neither a job nor its kind", downtime_free)
  proved require kept_downtime_free

  lateness_free = is_free_for_both(before, after, was => is_30_seconds_past_its_lease(was, tx.now))
  kept_lateness_free = tx.keeps_rule(
    "a lease that's taken back 30 seconds late counts against neither a job nor its kind",
    lateness_free,
  )
  proved require kept_lateness_free
}

// Returns whether the job is running on a lease from before the server last started, whose time was
// up by then. It's a second copy of `Lease.ran_out_in_downtime`.
fn State.has_lapsed_while_down(self, job: Job) -> Bool {
  :running(lease) = job.status else return false
  started_at = @server_started_at else return false
  lease.server_started_at != started_at and lease.ends_at <= started_at
}

// A second copy of `Lease.ran_out_long_ago`.
fn is_30_seconds_past_its_lease(job: Job, now: Moment) -> Bool {
  job.status is :running(lease) and lease.ends_at + 30s <= now
}
