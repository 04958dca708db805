// Breaks each rule in history.stet.
import ../job { Attempt, Job, Lease, Outcome }
import ./fixtures {
  broken_by, broken_by_row, done_job, ended_attempt, history_rule, lease, move_job, running_job,
  start, state_with, waiting_job,
}

test "every attempt that has ended stays in the history" {
  rule = "every attempt that has ended stays in the history"
  var before = state_with(running_job)
  expect broken_by(before, state => move_job(edit state, running_job, done_job)) == rule

  // A row that was there already doesn't record it.
  before.history.insert(("a", 1), ended_attempt)
  expect broken_by(before, state => move_job(edit state, running_job, done_job)) == rule
  expect broken_by(before, state => state.history.remove(("a", 1))) == rule
  expect broken_by(before, state => {
    state.history.put(("a", 1), Attempt { ..ended_attempt, outcome: :permanent_failure })
  }) == rule
}

test "a history row belongs to an attempt that has just ended" {
  id = each("a", "nothing")
  before = state_with(each(waiting_job, running_job, done_job))
  expect broken_by(before, state => state.history.insert((id, 1), ended_attempt)) == history_rule
  expect broken_by(state_with(running_job), state => {
    move_job(edit state, running_job, done_job)
    for number in [1, 2] { state.history.insert(("a", number), ended_attempt) }
  }) == history_rule
}

test "a history row has its attempt's lease, time and excuse" {
  expect broken_by_row(ended_attempt) == ""
  for false_row in [
    Attempt { ..ended_attempt, lease: Lease { ..lease, permit: :trial } },
    Attempt { ..ended_attempt, ended_at: lease.ends_at },
    Attempt { ..ended_attempt, is_excused: true },
  ] {
    expect broken_by_row(false_row) == history_rule
  }
}

test "a history row has the outcome that moved the job" {
  outcome = each(Outcome.all)
  now = if outcome == :lease_expired { lease.ends_at } else { start }
  may_retry = outcome is :temporary_failure | :lease_expired
  for (attempts_left, job, is_right) in [
    (3, done_job, outcome == :success),
    (3, Job { ..running_job, status: :waiting(now + 40s), attempts_left: 2 }, may_retry),
    (1, Job { ..running_job, status: :parked(:too_many_failures), attempts_left: 0 }, may_retry),
    (
      3,
      Job { ..running_job, status: :parked(:permanent_failure), attempts_left: 2 },
      outcome == :permanent_failure,
    ),
  ] {
    was = Job { ..running_job, attempts_left }
    expect broken_by(state_with(was), "wes", now, state => {
      move_job(edit state, was, job)
      state.history.insert(("a", 1), Attempt { ..ended_attempt, outcome, ended_at: now })
    }) == if is_right { "" } else { history_rule }
  }
}
