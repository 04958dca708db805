// These tests break each rule in `State.rules` on purpose. The routes never do, so nothing else
// would notice if a rule were weakened or removed.

import ./circuit { Circuit }
import ./job { Lease }
import ./kind { Counts }

const start = Moment.epoch()

const waiting_job = Job {
  kind: "mail",
  priority: 50,
  max_attempts: 5,
  producer: "shop",
  submitted_at: start,
  status: :waiting(start),
  attempts_left: 3,
}

const new_job = Job { ..waiting_job, attempts_left: 5 }

const lease = Lease { worker: "wes", started_at: start, ends_at: start + 5m, permit: :ordinary(0) }
const running_job = Job { ..waiting_job, status: :running(lease), attempts: 1 }

const ended_attempt = Attempt {
  lease,
  ended_at: start,
  outcome: :success,
  message: none,
  is_excused: false,
}

// Returns a State that has just this job, under the id "a".
fn state_with(job: Job, circuit: Circuit = Circuit {}) -> State {
  var state = State {}, kind = Kind { submitted: 1, circuit }
  kind.counts.add(job.stage(), 1)
  state.kinds.insert("mail", kind)
  state.jobs.insert("a", job)
  state.payloads.insert("a", "1")
  state
}

// Returns the name of the first rule that the edit breaks, or "" if it breaks none.
fn broken_by(
  before: State,
  caller: Str = "wes",
  now: Moment = start,
  make_edit: fn(edit State),
) -> Text {
  var after = copy before, tx = saved_state.fake_tx(caller, now)
  make_edit(edit after)
  saved_state.run_rules(before, after, edit tx)
  if tx.broken_rule is some(rule) { "{rule.text()}" } else { "" }
}

// Returns the rule that's broken if the shop submits this job.
fn broken_by_new(job: Job) -> Text {
  broken_by(State {}, "shop", state => {
    state.kinds.insert("mail", Kind { submitted: 1, counts: Counts { waiting: 1 } })
    state.jobs.insert("a", job)
    state.payloads.insert("a", "1")
  })
}

// Returns the rule that's broken if `was` becomes `job`, with the counts kept right.
fn broken_by_step(was: Job, job: Job, circuit: Circuit = Circuit {}) -> Text {
  broken_by(state_with(was, circuit), state => {
    state.jobs.put("a", job)
    if was.stage() == :running { state.history.insert(("a", was.attempts), ended_attempt) }
    _ = state.kinds.update("mail", kind => kind.counts.move(was.stage(), job.stage()))
  })
}

test "no job is lost" {
  expect broken_by(state_with(waiting_job), state => state.jobs.remove("a")) == "no job is lost"
}

test "a payload never changes" {
  expect broken_by(state_with(waiting_job), state => state.payloads.put("a", "2"))
    == "a payload never changes"
}

test "a job and its payload are saved together" {
  rule = "a job and its payload are saved together"
  expect broken_by_new(new_job) == ""
  expect broken_by(State {}, "shop", state => state.jobs.insert("a", new_job)) == rule
  expect broken_by(State {}, "shop", state => state.payloads.insert("a", "1")) == rule
}

test "a job keeps the terms that its producer gave it" {
  rule = "a job keeps the terms that its producer gave it"
  expect broken_by_new(Job { ..new_job, producer: "blog" }) == rule
  expect broken_by_new(Job { ..new_job, submitted_at: start + 1ms }) == rule
  for altered in [
    Job { ..running_job, kind: "video" },
    Job { ..running_job, priority: 51 },
    Job { ..running_job, max_attempts: 6 },
    Job { ..running_job, producer: "blog" },
    Job { ..running_job, submitted_at: start + 1ms },
  ] {
    expect broken_by_step(waiting_job, altered) == rule
  }
}

test "every submitted job is counted exactly once" {
  before = state_with(waiting_job)
  rule = "every submitted job is counted exactly once"
  stage = each(Stage.all)
  expect broken_by(before, "shop", state => {
    state.jobs.insert("b", new_job)
    state.payloads.insert("b", "1")
  }) == rule

  expect broken_by(before, state => {
    _ = state.kinds.update("mail", kind => kind.counts.add(stage, 1))
  }) == rule

  expect broken_by(before, state => {
    _ = state.kinds.update("mail", kind => { kind.submitted += 1 })
  }) == rule
}

const step_rule = "a job has one worker at a time, and never runs once it's done"

test "a job starts only when it's ready, and only once" {
  expect broken_by_step(waiting_job, running_job) == ""
  expect broken_by_step(Job { ..waiting_job, status: :waiting(start + 1ms) }, running_job)
    == step_rule
  expect broken_by_step(waiting_job, Job { ..running_job, attempts: 0 }) == step_rule

  stolen = Job { ..running_job, status: :running(Lease { ..lease, worker: "wanda" }), attempts: 2 }
  expect broken_by_step(running_job, stolen) == step_rule
}

test "a job that's done never runs again, and one that never ran isn't done" {
  done_job = Job { ..running_job, status: :done }
  expect broken_by_step(running_job, done_job) == ""
  expect broken_by_step(done_job, Job { ..running_job, attempts: 2 }) == step_rule
  expect broken_by_step(done_job, Job { ..waiting_job, attempts: 1 }) == step_rule
  expect broken_by_step(waiting_job, Job { ..waiting_job, status: :done }) == step_rule
}

test "every attempt that has ended stays in the history" {
  rule = "every attempt that has ended stays in the history"
  var before = state_with(running_job)
  expect broken_by(before, state => {
    state.jobs.put("a", Job { ..running_job, status: :done })
    _ = state.kinds.update("mail", kind => kind.counts.move(:running, :done))
  }) == rule

  before.history.insert(("a", 1), ended_attempt)
  expect broken_by(before, state => state.history.remove(("a", 1))) == rule
  expect broken_by(before, state => {
    state.history.put(("a", 1), Attempt { ..ended_attempt, outcome: :permanent_failure })
  }) == rule
}

const paused = Circuit { mode: :paused(start), pauses: 1 }
const on_trial = Circuit { mode: :on_trial("b"), pauses: 1 }
const reopened = Circuit { mode: :active([]), pauses: 1 }

test "a kind has at most one trial out" {
  trial_job = Job { ..running_job, status: :running(Lease { ..lease, permit: :trial }) }
  expect broken_by_step(waiting_job, trial_job, on_trial) == "a kind has at most one trial out"
  expect broken_by(state_with(trial_job, on_trial), state => {
    _ = state.kinds.update("mail", kind => { kind.circuit = paused })
  }) == "a kind has at most one trial out"
}

test "a paused kind hands out only trials" {
  expect broken_by_step(waiting_job, running_job, each(paused, on_trial))
    == "a paused kind hands out only trials"
}

test "a pause costs no job an attempt" {
  rule = "a pause costs no job an attempt"
  charged = Job { ..waiting_job, attempts: 1, attempts_left: 2 }
  expect broken_by_step(running_job, charged) == ""
  expect broken_by_step(running_job, charged, each(paused, on_trial, reopened)) == rule
  expect broken_by_step(waiting_job, Job { ..running_job, attempts_left: 2 }) == rule
}

test "every pause is counted" {
  expect broken_by(state_with(waiting_job), state => {
    _ = state.kinds.update("mail", kind => { kind.circuit = Circuit { ..paused, pauses: 0 } })
  }) == "every pause is counted"
}
