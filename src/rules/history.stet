// What's promised about a job's history of attempts.
part of state

fn history_rules(before: State, after: State, edit tx: Tx) {
  is_recorded = after.jobs.all_changes(before.jobs, (id, old_job, new_job) => {
    was = old_job else return true
    if was.stage() != :running or new_job?.stage() == :running { return true }
    after.history.has((id, was.attempts)) and not before.history.has((id, was.attempts))
  })

  history_fixed = after.history.all_old_rows(before.history, _ => false)
  kept_history = tx.keeps_rule(
    "every attempt that has ended stays in the history",
    is_recorded and history_fixed,
  )
  proved require kept_history

  history_true = after.history.all_changes(before.history, ((id, number), _, new_attempt) => {
    attempt = new_attempt else return true
    was = before.jobs.get(id) else return false
    job = after.jobs.get(id) else return false
    was.status == :running(attempt.lease)
      and number == was.attempts
      and attempt.ended_at == tx.now
      and attempt.is_excused == is_excused(before, after, was, job, tx.now)
      and can_lead_to(attempt.outcome, job.status)
  })

  kept_history_true = tx.keeps_rule("the history says what happened to the job", history_true)
  proved require kept_history_true
}

// A second copy of what `Job.after_attempt` does with each outcome.
table can_lead_to(outcome: Outcome, status: Status) -> Bool {
  :success                             | :done                       => true
  :permanent_failure                   | :parked(:permanent_failure) => true
  :stopped                             | :parked(:operator)          => true
  :temporary_failure or :lease_expired | :waiting(_) or :parked(:too_many_failures) => true
  _                                    | _                           => false
}
