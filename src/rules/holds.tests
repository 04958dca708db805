// Breaks each rule in holds.stet.
import ../circuit { Circuit, Sample }
import ../job { Attempt, Job, Lease }
import ../kind { Kind }
import ../state { State }
import ./fixtures {
  broken_by, charged_job, ended_attempt, history_rule, lease, move_job, running_job, set_mode,
  start, state_with, waiting_job,
}

fn set_hold(edit state: State, is_held: Bool, holds: Int) {
  _ = state.kinds.update("mail", kind => { kind = Kind { ..kind, is_held, holds } })
}

// Returns a State that has just this job, in a kind that has been held once.
fn state_after_hold(job: Job, is_held: Bool) -> State {
  var state = state_with(job)
  set_hold(edit state, is_held, 1)
  state
}

test "a held kind hands out no job, and a lease knows of the holds before it" {
  (is_held, holds) = (each(false, true), each(0..=2))
  job = Job { ..running_job, status: :running(Lease { ..lease, holds }) }
  before = state_after_hold(waiting_job, is_held)
  expect broken_by(before, state => move_job(edit state, waiting_job, job))
    == if not is_held and holds == 1 { "" } else { "a held kind hands out no job" }
}

test "a hold counts against neither a job nor its kind" {
  rule = "a hold counts against neither a job nor its kind"
  sampled = Circuit { mode: :active([Sample { ended_at: start, has_failed: true }]) }
  before = state_after_hold(running_job, each(false, true))
  for (attempts_left, is_excused, circuit, expected) in [
    (3, true, Circuit {}, ""),
    (2, true, Circuit {}, rule),
    (3, true, sampled, rule),
    (3, false, Circuit {}, history_rule),
  ] {
    attempt = Attempt { ..ended_attempt, outcome: :temporary_failure, is_excused }
    expect broken_by(before, state => {
      move_job(edit state, running_job, Job { ..charged_job, attempts_left })
      state.history.insert(("a", 1), attempt)
      _ = state.kinds.update("mail", kind => { kind.circuit = circuit })
    }) == expected
  }
}

test "every hold is counted" {
  (was_held, is_held, holds) = (each(false, true), each(false, true), each(0..=2))
  is_right = holds == if is_held and not was_held { 2 } else { 1 }
  before = state_after_hold(waiting_job, was_held)
  expect broken_by(before, state => set_hold(edit state, is_held, holds))
    == if is_right { "" } else { "every hold is counted" }
}

test "a hold or a release changes nothing else" {
  rule = "a hold or a release changes nothing else"
  expect broken_by(state_with(waiting_job), state => {
    set_hold(edit state, true, 1)
    move_job(edit state, waiting_job, running_job)
  }) == rule

  expect broken_by(state_after_hold(waiting_job, true), state => {
    set_hold(edit state, false, 1)
    set_mode(edit state, :active([Sample { ended_at: start, has_failed: false }]))
  }) == rule

  expect broken_by(State {}, state => state.kinds.insert("mail", Kind { is_held: true, holds: 1 }))
    == rule
}
