// Breaks each rule in pauses.stet.
import ../circuit { Circuit, Mode }
import ../job { Attempt, Job, Outcome, Status }
import ../kind { Kind }
import ../state { State }
import ./fixtures {
  broken_by, broken_by_step, charged_job, done_job, ended_attempt, move_job, on_trial, paused,
  reopened, running_job, set_mode, start, state_with, trial_job, trial_lease, waiting_job,
}

test "a kind has at most one trial out" {
  expect broken_by_step(waiting_job, trial_job, on_trial) == "a kind has at most one trial out"
  expect broken_by(state_with(trial_job, on_trial), state => {
    _ = state.kinds.update("mail", kind => { kind.circuit = paused })
  }) == "a kind has at most one trial out"
}

test "a paused kind hands out only trials" {
  expect broken_by_step(waiting_job, running_job, each(paused, on_trial))
    == "a paused kind hands out only trials"
}

test "an attempt can't pass for one that began before a pause" {
  expect broken_by_step(waiting_job, running_job, reopened) == "a paused kind hands out only trials"
}

test "a pause costs no job an attempt" {
  rule = "a pause costs no job an attempt"
  expect broken_by_step(running_job, charged_job) == ""
  expect broken_by_step(running_job, charged_job, each(paused, on_trial, reopened)) == rule
  expect broken_by_step(waiting_job, Job { ..running_job, attempts_left: 2 }) == rule
}

test "every pause is counted" {
  expect broken_by(state_with(waiting_job), state => {
    _ = state.kinds.update("mail", kind => { kind.circuit = Circuit { ..paused, pauses: 0 } })
  }) == "every pause is counted"

  var with_idle_kind = State {}
  with_idle_kind.kinds.insert("mail", Kind { circuit: reopened })
  expect broken_by(with_idle_kind, state => state.kinds.remove("mail")) == "every pause is counted"
}

// Returns the rule that's broken if the running job's attempt ends this way, and pauses its kind.
fn broken_by_pause(outcome: Outcome, job: Job, trial_at: Moment = start + 30s) -> Text {
  broken_by(state_with(running_job), state => {
    move_job(edit state, running_job, job)
    state.history.insert(("a", 1), Attempt { ..ended_attempt, outcome })
    set_paused(edit state, trial_at)
  })
}

fn set_paused(edit state: State, trial_at: Moment) {
  _ = state.kinds.update("mail", kind => {
    kind.circuit = Circuit { ..paused, mode: :paused(trial_at) }
  })
}

test "only a failure pauses a kind" {
  rule = "only a failure pauses a kind"
  parked_job = Job { ..charged_job, status: :parked(:permanent_failure) }
  expect broken_by_pause(:temporary_failure, charged_job) == ""
  expect broken_by_pause(:permanent_failure, parked_job) == ""
  expect broken_by_pause(:success, done_job) == rule

  before = state_with(each(waiting_job, running_job))
  expect broken_by(before, state => set_paused(edit state, start + 30s)) == rule
  expect broken_by(State {}, state => state.kinds.insert("mail", Kind { circuit: paused })) == rule
}

// Returns the rule that's broken if the trial "a" ends this way, and leaves its kind in `mode`.
fn broken_by_trial(outcome: Outcome, mode: Mode, named_trial: Str = "a") -> Text {
  status: Status = match outcome {
    :success => :done
    :permanent_failure => :parked(:permanent_failure)
    else => :waiting(start + 40s)
  }

  attempt = Attempt { ..ended_attempt, lease: trial_lease, outcome, is_excused: true }
  broken_by(state_with(trial_job, Circuit { ..on_trial, mode: :on_trial(named_trial) }), state => {
    move_job(edit state, trial_job, Job { ..trial_job, status })
    state.history.insert(("a", 1), attempt)
    set_mode(edit state, mode)
  })
}

test "only a successful trial reopens a kind" {
  rule = "only a successful trial reopens a kind"
  expect broken_by_trial(:success, :active([])) == ""
  expect broken_by_trial(:temporary_failure, :active([])) == rule
  expect broken_by_trial(:permanent_failure, :active([])) == rule
  expect broken_by_trial(:success, :active([]), named_trial: "b") == rule
  expect broken_by(state_with(done_job, paused), state => set_mode(edit state, :active([]))) == rule
}

const turn_rule = "a trial falls due 30 seconds after the pause or the last failed trial"

test "a trial is set for 30 seconds later, and can't be moved" {
  delay = each(30s - 1ms, 30s, 30s + 1ms)
  expected = if delay == 30s { "" } else { turn_rule }
  expect broken_by_trial(:temporary_failure, :paused(start + delay)) == expected
  expect broken_by_pause(:temporary_failure, charged_job, start + delay) == expected

  expect broken_by(
    state_with(waiting_job, paused),
    state => set_mode(edit state, :paused(start + delay)),
  ) == turn_rule
}

test "a successful trial can't leave its kind paused" {
  expect broken_by_trial(:success, :paused(start + 30s)) == turn_rule
}

test "a trial goes out only when it's due, and its kind names it" {
  (trial_at, named_trial) = (start + each(0ms, 1ms), each("a", "b"))
  before = state_with(waiting_job, Circuit { ..paused, mode: :paused(trial_at) })
  expect broken_by(before, state => {
    move_job(edit state, waiting_job, trial_job)
    set_mode(edit state, :on_trial(named_trial))
    set_trials(edit state, 1)
  }) == if trial_at == start and named_trial == "a" { "" } else { turn_rule }

  expect broken_by(state_with(trial_job, on_trial), state => set_mode(edit state, :on_trial("c")))
    == turn_rule
}

fn set_trials(edit state: State, trials: Int) {
  _ = state.kinds.update("mail", kind => { kind.circuit.trials = trials })
}

const number_rule = "the trials of each pause are numbered from 1"

test "a trial takes the next number, and nothing else takes one" {
  trials = each(0, 2, 3, 4)
  before = state_with(waiting_job, Circuit { ..paused, trials: 2 })
  expect broken_by(before, state => {
    move_job(edit state, waiting_job, trial_job)
    set_mode(edit state, :on_trial("a"))
    set_trials(edit state, trials)
  }) == if trials == 3 { "" } else { number_rule }

  expect broken_by(before, state => set_trials(edit state, trials))
    == if trials == 2 { "" } else { number_rule }
}

test "a pause's trials don't go on from the numbers of the last pause" {
  trials = each(0, 3)
  expect broken_by(state_with(running_job, Circuit { trials: 3 }), state => {
    move_job(edit state, running_job, charged_job)
    state.history.insert(("a", 1), Attempt { ..ended_attempt, outcome: :temporary_failure })
    set_paused(edit state, start + 30s)
    set_trials(edit state, trials)
  }) == if trials == 0 { "" } else { number_rule }
}

test "every other trial goes to the job that has been ready longest" {
  (number, is_oldest) = (each(1..=4), each(false, true))
  var before = state_with(waiting_job, Circuit { ..paused, trials: number - 1 })
  other_ready_at = if is_oldest { start + 1ms } else { start - 1ms }
  before.jobs.insert("b", Job { ..waiting_job, status: :waiting(other_ready_at) })
  expect broken_by(before, state => {
    move_job(edit state, waiting_job, trial_job)
    set_mode(edit state, :on_trial("a"))
    set_trials(edit state, number)
  })
    == if is_oldest or number is 1 | 3 {
      ""
    } else {
      "every other trial goes to the job that has been ready longest"
    }
}
