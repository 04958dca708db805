// What the tests in this folder share. They break each rule on purpose. The routes never do, so
// nothing else would notice if a rule were weakened or removed.
import server/saved_state
import ../access { Role }
import ../circuit { Circuit, Mode }
import ../job { Attempt, Job, Lease, Outcome }
import ../kind { Counts, Kind }
import ../state { State }

pub const start = Moment.epoch()

pub const waiting_job = Job {
  kind: "mail",
  priority: 50,
  max_attempts: 5,
  producer: "shop",
  submitted_at: start,
  status: :waiting(start),
  attempts_left: 3,
}

pub const new_job = Job { ..waiting_job, attempts_left: 5 }

pub const lease = Lease {
  worker: "wes",
  started_at: start,
  ends_at: start + 5m,
  permit: :ordinary(0),
}

pub const running_job = Job { ..waiting_job, status: :running(lease), attempts: 1 }

pub const done_job = Job { ..running_job, status: :done }

pub const charged_job = Job { ..running_job, status: :waiting(start + 40s), attempts_left: 2 }

pub const ended_attempt = Attempt {
  lease,
  ended_at: start,
  outcome: :success,
  message: none,
  is_excused: false,
}

// Returns a State that has just this job, under the id "a".
pub fn state_with(job: Job, circuit: Circuit = Circuit {}) -> State {
  var state = State {}, kind = Kind { submitted: 1, circuit }
  kind.counts.add(job.stage(), 1)
  state.kinds.insert("mail", kind)
  state.jobs.insert("a", job)
  state.payloads.insert("a", "1")
  state
}

// Returns the name of the first rule that the edit breaks, or "" if it breaks none.
pub fn broken_by(
  before: State,
  caller: Str = "wes",
  now: Moment = start,
  make_edit: fn(edit State),
) -> Text {
  role = if caller == "olga" { Int(Role.operator) } else { 0 }
  var after = copy before, tx = saved_state.fake_tx(caller, now, role)
  make_edit(edit after)
  saved_state.run_rules(before, after, edit tx)
  if tx.broken_rule is some(rule) { "{rule.text()}" } else { "" }
}

// Returns the rule that's broken if the shop submits this job.
pub fn broken_by_new(job: Job) -> Text {
  broken_by(State {}, "shop", state => {
    state.kinds.insert("mail", Kind { submitted: 1, counts: Counts { waiting: 1 } })
    state.jobs.insert("a", job)
    state.payloads.insert("a", "1")
  })
}

// Returns the rule that's broken if `was` becomes `job`, with the counts and the history kept
// right.
pub fn broken_by_step(was: Job, job: Job, circuit: Circuit = Circuit {}) -> Text {
  outcome: Outcome = match job.status {
    :done => :success
    :parked(:permanent_failure) => :permanent_failure
    else => :temporary_failure
  }

  attempt = Attempt { ..ended_attempt, outcome, is_excused: circuit != Circuit {} }
  broken_by(state_with(was, circuit), state => {
    move_job(edit state, was, job)
    if was.stage() == :running { state.history.insert(("a", was.attempts), attempt) }
  })
}

pub fn move_job(edit state: State, was: Job, job: Job) {
  state.jobs.put("a", job)
  _ = state.kinds.update("mail", kind => kind.counts.move(was.stage(), job.stage()))
}

// Returns the rule that's broken if the running job is done, with this row in its history.
pub fn broken_by_row(attempt: Attempt, caller: Str = "wes", now: Moment = start) -> Text {
  broken_by(state_with(running_job), caller, now, state => {
    move_job(edit state, running_job, done_job)
    state.history.insert(("a", 1), attempt)
  })
}

pub const step_rule = "a job has one worker at a time, and never runs once it's done"

pub const history_rule = "the history says what happened to the job"

pub const paused = Circuit { mode: :paused(start), pauses: 1 }

pub const on_trial = Circuit { mode: :on_trial("b"), pauses: 1 }

pub const reopened = Circuit { mode: :active([]), pauses: 1 }

pub const trial_lease = Lease { ..lease, permit: :trial }

pub const trial_job = Job { ..running_job, status: :running(trial_lease) }

pub const attempts_rule = "a failure costs one attempt, and only a revival gives any back"

pub fn set_mode(edit state: State, mode: Mode) {
  _ = state.kinds.update("mail", kind => { kind.circuit.mode = mode })
}
