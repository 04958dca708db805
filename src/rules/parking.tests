// Breaks each rule in parking.stet.
import ../circuit { Circuit, Mode, Sample }
import ../job { Attempt, Job, Outcome }
import ./fixtures {
  broken_by, broken_by_step, done_job, ended_attempt, history_rule, move_job, on_trial, paused,
  running_job, set_mode, start, state_with, step_rule, trial_job, trial_lease, waiting_job,
}

const parking_rule = "parking by an operator counts against neither a job nor its kind"

// Returns the rule that's broken if the caller parks this job, and leaves its kind with `circuit`.
fn broken_by_parking(
  was: Job,
  attempts_left: Int = 3,
  circuit: Circuit = Circuit {},
  row: Attempt = Attempt { ..ended_attempt, outcome: :stopped, is_excused: true },
  caller: Str = "olga",
) -> Text {
  broken_by(state_with(was), caller, start, state => {
    move_job(edit state, was, Job { ..was, status: :parked(:operator), attempts_left })
    if was.stage() == :running { state.history.insert(("a", 1), row) }
    _ = state.kinds.update("mail", kind => { kind.circuit = circuit })
  })
}

test "parking by an operator counts against neither a job nor its kind" {
  was = each(waiting_job, running_job)
  expect broken_by_parking(was) == ""
  expect broken_by_parking(running_job, attempts_left: each(2, 4)) == parking_rule

  sampled = Circuit { mode: :active([Sample { ended_at: start, has_failed: true }]) }
  expect broken_by_parking(was, circuit: sampled) == parking_rule
  expect broken_by_parking(running_job, circuit: Circuit { ..paused, mode: :paused(start + 30s) })
    == parking_rule
}

test "a stopped trial doesn't reopen its kind" {
  mode: Mode = each(:paused(start + 30s), :active([]))
  row = Attempt { ..ended_attempt, lease: trial_lease, outcome: :stopped, is_excused: true }
  before = state_with(trial_job, Circuit { ..on_trial, mode: :on_trial("a") })
  expect broken_by(before, "olga", start, state => {
    move_job(edit state, trial_job, Job { ..trial_job, status: :parked(:operator) })
    state.history.insert(("a", 1), row)
    set_mode(edit state, mode)
  }) == if mode is :paused(_) { "" } else { parking_rule }
}

test "only an operator parks a job for `operator`, and only one that's waiting or running" {
  expect broken_by_parking(each(waiting_job, running_job), caller: "wes")
    == "only an operator parks a job for `operator`"
  expect broken_by_parking(done_job) == step_rule
  expect broken_by_parking(Job { ..running_job, status: :parked(:permanent_failure) }) == step_rule
  expect broken_by_step(waiting_job, Job { ..waiting_job, status: :parked(:permanent_failure) })
    == step_rule
}

test "a stopped attempt's row says so, and is excused" {
  row = Attempt { ..ended_attempt, outcome: each(Outcome.all), is_excused: each(false, true) }
  expect broken_by_parking(running_job, row: row)
    == if row.outcome == :stopped and row.is_excused { "" } else { history_rule }
}
