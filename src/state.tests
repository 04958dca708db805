// These tests break each rule in `State.rules` on purpose. The routes never do, so nothing else
// would notice if a rule were weakened or removed.

import ./circuit { Circuit, Mode, Sample }
import ./job { Lease }
import ./kind { Counts }

const start = Moment.epoch()

const waiting_job = Job {
  kind: "mail",
  priority: 50,
  max_attempts: 5,
  producer: "shop",
  submitted_at: start,
  status: :waiting(start),
  attempts_left: 3,
}

const new_job = Job { ..waiting_job, attempts_left: 5 }

const lease = Lease { worker: "wes", started_at: start, ends_at: start + 5m, permit: :ordinary(0) }
const running_job = Job { ..waiting_job, status: :running(lease), attempts: 1 }
const done_job = Job { ..running_job, status: :done }
const charged_job = Job { ..running_job, status: :waiting(start + 40s), attempts_left: 2 }

const ended_attempt = Attempt {
  lease,
  ended_at: start,
  outcome: :success,
  message: none,
  is_excused: false,
}

// Returns a State that has just this job, under the id "a".
fn state_with(job: Job, circuit: Circuit = Circuit {}) -> State {
  var state = State {}, kind = Kind { submitted: 1, circuit }
  kind.counts.add(job.stage(), 1)
  state.kinds.insert("mail", kind)
  state.jobs.insert("a", job)
  state.payloads.insert("a", "1")
  state
}

// Returns the name of the first rule that the edit breaks, or "" if it breaks none.
fn broken_by(
  before: State,
  caller: Str = "wes",
  now: Moment = start,
  make_edit: fn(edit State),
) -> Text {
  role = if caller == "olga" { Int(Role.operator) } else { 0 }
  var after = copy before, tx = saved_state.fake_tx(caller, now, role)
  make_edit(edit after)
  saved_state.run_rules(before, after, edit tx)
  if tx.broken_rule is some(rule) { "{rule.text()}" } else { "" }
}

// Returns the rule that's broken if the shop submits this job.
fn broken_by_new(job: Job) -> Text {
  broken_by(State {}, "shop", state => {
    state.kinds.insert("mail", Kind { submitted: 1, counts: Counts { waiting: 1 } })
    state.jobs.insert("a", job)
    state.payloads.insert("a", "1")
  })
}

// Returns the rule that's broken if `was` becomes `job`, with the counts and the history kept
// right.
fn broken_by_step(was: Job, job: Job, circuit: Circuit = Circuit {}) -> Text {
  outcome: Outcome = match job.status {
    :done => :success
    :parked(:permanent_failure) => :permanent_failure
    else => :temporary_failure
  }

  attempt = Attempt { ..ended_attempt, outcome, is_excused: circuit != Circuit {} }
  broken_by(state_with(was, circuit), state => {
    move_job(edit state, was, job)
    if was.stage() == :running { state.history.insert(("a", was.attempts), attempt) }
  })
}

fn move_job(edit state: State, was: Job, job: Job) {
  state.jobs.put("a", job)
  _ = state.kinds.update("mail", kind => kind.counts.move(was.stage(), job.stage()))
}

// Returns the rule that's broken if the running job is done, with this row in its history.
fn broken_by_row(attempt: Attempt, caller: Str = "wes", now: Moment = start) -> Text {
  broken_by(state_with(running_job), caller, now, state => {
    move_job(edit state, running_job, done_job)
    state.history.insert(("a", 1), attempt)
  })
}

test "no job is lost" {
  expect broken_by(state_with(waiting_job), state => state.jobs.remove("a")) == "no job is lost"
}

test "a payload never changes" {
  expect broken_by(state_with(waiting_job), state => state.payloads.put("a", "2"))
    == "a payload never changes"
}

test "a job and its payload are saved together" {
  rule = "a job and its payload are saved together"
  expect broken_by_new(new_job) == ""
  expect broken_by(State {}, "shop", state => state.jobs.insert("a", new_job)) == rule
  expect broken_by(State {}, "shop", state => state.payloads.insert("a", "1")) == rule
}

test "a job keeps the terms that its producer gave it" {
  rule = "a job keeps the terms that its producer gave it"
  expect broken_by_new(Job { ..new_job, producer: "blog" }) == rule
  expect broken_by_new(Job { ..new_job, submitted_at: start + 1ms }) == rule
  for altered in [
    Job { ..running_job, kind: "video" },
    Job { ..running_job, priority: 51 },
    Job { ..running_job, max_attempts: 6 },
    Job { ..running_job, producer: "blog" },
    Job { ..running_job, submitted_at: start + 1ms },
  ] {
    expect broken_by_step(waiting_job, altered) == rule
  }

  keyed_job = Job { ..waiting_job, unique_key: "a" }
  expect broken_by_step(keyed_job, Job { ..running_job, unique_key: "a" }) == ""
  expect broken_by_step(keyed_job, Job { ..running_job, unique_key: "b" }) == rule
  expect broken_by_step(keyed_job, running_job) == rule
  expect broken_by_step(waiting_job, Job { ..running_job, unique_key: "a" }) == rule
}

test "a chore that's already waiting isn't queued again" {
  job = Job { ..new_job, unique_key: "a" }
  for (other, is_match) in [
    (job, true),
    (Job { ..charged_job, unique_key: "a" }, true),
    (Job { ..running_job, unique_key: "a" }, false),
    (Job { ..job, unique_key: "b" }, false),
    (Job { ..job, producer: "blog" }, false),
  ] {
    expect broken_by(state_with(other), "shop", state => {
      state.jobs.insert("b", job)
      state.payloads.insert("b", "1")
      _ = state.kinds.update("mail", kind => {
        kind.submitted += 1
        kind.counts.waiting += 1
      })
    }) == if is_match { "a chore that's already waiting isn't queued again" } else { "" }
  }
}

test "every submitted job is counted exactly once" {
  before = state_with(waiting_job)
  rule = "every submitted job is counted exactly once"
  stage = each(Stage.all)
  expect broken_by(before, "shop", state => {
    state.jobs.insert("b", new_job)
    state.payloads.insert("b", "1")
  }) == rule

  expect broken_by(before, state => {
    _ = state.kinds.update("mail", kind => kind.counts.add(stage, 1))
  }) == rule

  expect broken_by(before, state => {
    _ = state.kinds.update("mail", kind => { kind.submitted += 1 })
  }) == rule
}

const step_rule = "a job has one worker at a time, and never runs once it's done"

test "a job starts only when it's ready, and only once" {
  expect broken_by_step(waiting_job, running_job) == ""
  expect broken_by_step(Job { ..waiting_job, status: :waiting(start + 1ms) }, running_job)
    == step_rule
  expect broken_by_step(waiting_job, Job { ..running_job, attempts: 0 }) == step_rule

  stolen = Job { ..running_job, status: :running(Lease { ..lease, worker: "wanda" }), attempts: 2 }
  expect broken_by_step(running_job, stolen) == step_rule
}

test "a job's attempts are numbered from 1, with no gaps" {
  expect broken_by_new(Job { ..new_job, attempts: 1 }) == step_rule
  expect broken_by_step(running_job, Job { ..done_job, attempts: each(0, 2) }) == step_rule
}

test "a job that's done never runs again, and one that never ran isn't done" {
  expect broken_by_step(running_job, done_job) == ""
  expect broken_by_step(done_job, Job { ..running_job, attempts: 2 }) == step_rule
  expect broken_by_step(done_job, Job { ..waiting_job, attempts: 1 }) == step_rule
  expect broken_by_step(waiting_job, Job { ..waiting_job, status: :done }) == step_rule
}

test "every attempt that has ended stays in the history" {
  rule = "every attempt that has ended stays in the history"
  var before = state_with(running_job)
  expect broken_by(before, state => move_job(edit state, running_job, done_job)) == rule

  // A row that was there already doesn't record it.
  before.history.insert(("a", 1), ended_attempt)
  expect broken_by(before, state => move_job(edit state, running_job, done_job)) == rule
  expect broken_by(before, state => state.history.remove(("a", 1))) == rule
  expect broken_by(before, state => {
    state.history.put(("a", 1), Attempt { ..ended_attempt, outcome: :permanent_failure })
  }) == rule
}

const history_rule = "the history says what happened to the job"

test "a history row belongs to an attempt that has just ended" {
  id = each("a", "nothing")
  before = state_with(each(waiting_job, running_job, done_job))
  expect broken_by(before, state => state.history.insert((id, 1), ended_attempt)) == history_rule
  expect broken_by(state_with(running_job), state => {
    move_job(edit state, running_job, done_job)
    for number in [1, 2] { state.history.insert(("a", number), ended_attempt) }
  }) == history_rule
}

test "a history row has its attempt's lease, time and excuse" {
  expect broken_by_row(ended_attempt) == ""
  for false_row in [
    Attempt { ..ended_attempt, lease: Lease { ..lease, permit: :trial } },
    Attempt { ..ended_attempt, ended_at: lease.ends_at },
    Attempt { ..ended_attempt, is_excused: true },
  ] {
    expect broken_by_row(false_row) == history_rule
  }
}

test "a history row has the outcome that moved the job" {
  outcome = each(Outcome.all)
  now = if outcome == :lease_expired { lease.ends_at } else { start }
  may_retry = outcome is :temporary_failure | :lease_expired
  for (attempts_left, job, is_right) in [
    (3, done_job, outcome == :success),
    (3, Job { ..running_job, status: :waiting(now + 40s), attempts_left: 2 }, may_retry),
    (1, Job { ..running_job, status: :parked(:too_many_failures), attempts_left: 0 }, may_retry),
    (
      3,
      Job { ..running_job, status: :parked(:permanent_failure), attempts_left: 2 },
      outcome == :permanent_failure,
    ),
  ] {
    was = Job { ..running_job, attempts_left }
    expect broken_by(state_with(was), "wes", now, state => {
      move_job(edit state, was, job)
      state.history.insert(("a", 1), Attempt { ..ended_attempt, outcome, ended_at: now })
    }) == if is_right { "" } else { history_rule }
  }
}

const lease_rule = "a lease lasts until its worker reports, its time is up or its job is parked"

test "a lease begins now, for the worker that asked" {
  for false_lease in [
    Lease { ..lease, worker: "wanda" },
    Lease { ..lease, started_at: start + 1ms },
    Lease { ..lease, ends_at: start },
    Lease { ..lease, server_started_at: start },
  ] {
    expect broken_by_step(waiting_job, Job { ..running_job, status: :running(false_lease) })
      == lease_rule
  }
}

test "only its worker reports on a lease, and only in time" {
  expect broken_by_row(ended_attempt, each("wanda", "")) == lease_rule
  now = lease.ends_at - each(0ms, 1ms)
  expect broken_by_row(Attempt { ..ended_attempt, ended_at: now }, "wes", now)
    == if now < lease.ends_at { "" } else { lease_rule }
}

test "a lease isn't taken back before its time" {
  now = lease.ends_at - each(0ms, 1ms)
  expired = Attempt { ..ended_attempt, outcome: :lease_expired, ended_at: now }
  retried = Job { ..running_job, status: :waiting(now + 40s), attempts_left: 2 }
  expect broken_by(state_with(running_job), each("", "wes"), now, state => {
    move_job(edit state, running_job, retried)
    state.history.insert(("a", 1), expired)
  }) == if now < lease.ends_at { lease_rule } else { "" }
}

const paused = Circuit { mode: :paused(start), pauses: 1 }
const on_trial = Circuit { mode: :on_trial("b"), pauses: 1 }
const reopened = Circuit { mode: :active([]), pauses: 1 }

const trial_lease = Lease { ..lease, permit: :trial }
const trial_job = Job { ..running_job, status: :running(trial_lease) }

test "a kind has at most one trial out" {
  expect broken_by_step(waiting_job, trial_job, on_trial) == "a kind has at most one trial out"
  expect broken_by(state_with(trial_job, on_trial), state => {
    _ = state.kinds.update("mail", kind => { kind.circuit = paused })
  }) == "a kind has at most one trial out"
}

test "a paused kind hands out only trials" {
  expect broken_by_step(waiting_job, running_job, each(paused, on_trial))
    == "a paused kind hands out only trials"
}

test "an attempt can't pass for one that began before a pause" {
  expect broken_by_step(waiting_job, running_job, reopened) == "a paused kind hands out only trials"
}

test "a pause costs no job an attempt" {
  rule = "a pause costs no job an attempt"
  expect broken_by_step(running_job, charged_job) == ""
  expect broken_by_step(running_job, charged_job, each(paused, on_trial, reopened)) == rule
  expect broken_by_step(waiting_job, Job { ..running_job, attempts_left: 2 }) == rule
}

const attempts_rule = "a failure costs one attempt, and only a revival gives any back"

test "a failure outside a pause costs exactly one attempt, and a success costs none" {
  for attempts_left in [1, 3, 4] {
    expect broken_by_step(running_job, Job { ..charged_job, attempts_left }) == attempts_rule
  }

  expect broken_by_step(running_job, Job { ..done_job, attempts_left: 2 }) == attempts_rule
}

test "a new or a revived job has all of its attempts, and no other job gains any" {
  expect broken_by_new(Job { ..new_job, attempts_left: 4 }) == attempts_rule
  expect broken_by_step(waiting_job, Job { ..running_job, attempts_left: 4 }) == attempts_rule
  expect broken_by_step(running_job, Job { ..charged_job, attempts_left: 4 }, paused)
    == attempts_rule

  parked_job = Job { ..running_job, status: :parked(:permanent_failure) }
  expect broken_by_step(parked_job, Job { ..new_job, attempts: 1 }) == ""
  expect broken_by_step(parked_job, Job { ..waiting_job, attempts: 1 }) == attempts_rule
}

test "a job with attempts left hasn't failed too often" {
  rule = "a job with attempts left hasn't failed too often"
  given_up = Job { ..running_job, status: :parked(:too_many_failures) }
  expect broken_by_step(running_job, given_up, each(paused, reopened)) == rule
  expect broken_by_step(running_job, Job { ..given_up, attempts_left: 2 }) == rule
}

test "a job that keeps failing waits longer each time" {
  retried = Job {
    ..charged_job,
    status: :waiting(start + each(0s, 20s, 40s - 1ms, 40s + 1ms, 80s)),
  }

  expect broken_by_step(running_job, retried) == "a job that keeps failing waits longer each time"
}

test "every pause is counted" {
  expect broken_by(state_with(waiting_job), state => {
    _ = state.kinds.update("mail", kind => { kind.circuit = Circuit { ..paused, pauses: 0 } })
  }) == "every pause is counted"

  var with_idle_kind = State {}
  with_idle_kind.kinds.insert("mail", Kind { circuit: reopened })
  expect broken_by(with_idle_kind, state => state.kinds.remove("mail")) == "every pause is counted"
}

// Returns the rule that's broken if the running job's attempt ends this way, and pauses its kind.
fn broken_by_pause(outcome: Outcome, job: Job, trial_at: Moment = start + 30s) -> Text {
  broken_by(state_with(running_job), state => {
    move_job(edit state, running_job, job)
    state.history.insert(("a", 1), Attempt { ..ended_attempt, outcome })
    set_paused(edit state, trial_at)
  })
}

fn set_paused(edit state: State, trial_at: Moment) {
  _ = state.kinds.update("mail", kind => {
    kind.circuit = Circuit { ..paused, mode: :paused(trial_at) }
  })
}

test "only a failure pauses a kind" {
  rule = "only a failure pauses a kind"
  parked_job = Job { ..charged_job, status: :parked(:permanent_failure) }
  expect broken_by_pause(:temporary_failure, charged_job) == ""
  expect broken_by_pause(:permanent_failure, parked_job) == ""
  expect broken_by_pause(:success, done_job) == rule

  before = state_with(each(waiting_job, running_job))
  expect broken_by(before, state => set_paused(edit state, start + 30s)) == rule
  expect broken_by(State {}, state => state.kinds.insert("mail", Kind { circuit: paused })) == rule
}

fn set_mode(edit state: State, mode: Mode) {
  _ = state.kinds.update("mail", kind => { kind.circuit.mode = mode })
}

// Returns the rule that's broken if the trial "a" ends this way, and leaves its kind in `mode`.
fn broken_by_trial(outcome: Outcome, mode: Mode, named_trial: Str = "a") -> Text {
  status: Status = match outcome {
    :success => :done
    :permanent_failure => :parked(:permanent_failure)
    else => :waiting(start + 40s)
  }

  attempt = Attempt { ..ended_attempt, lease: trial_lease, outcome, is_excused: true }
  broken_by(state_with(trial_job, Circuit { ..on_trial, mode: :on_trial(named_trial) }), state => {
    move_job(edit state, trial_job, Job { ..trial_job, status })
    state.history.insert(("a", 1), attempt)
    set_mode(edit state, mode)
  })
}

test "only a successful trial reopens a kind" {
  rule = "only a successful trial reopens a kind"
  expect broken_by_trial(:success, :active([])) == ""
  expect broken_by_trial(:temporary_failure, :active([])) == rule
  expect broken_by_trial(:permanent_failure, :active([])) == rule
  expect broken_by_trial(:success, :active([]), named_trial: "b") == rule
  expect broken_by(state_with(done_job, paused), state => set_mode(edit state, :active([]))) == rule
}

const turn_rule = "a trial falls due 30 seconds after the pause or the last failed trial"

test "a trial is set for 30 seconds later, and can't be moved" {
  delay = each(30s - 1ms, 30s, 30s + 1ms)
  expected = if delay == 30s { "" } else { turn_rule }
  expect broken_by_trial(:temporary_failure, :paused(start + delay)) == expected
  expect broken_by_pause(:temporary_failure, charged_job, start + delay) == expected

  expect broken_by(
    state_with(waiting_job, paused),
    state => set_mode(edit state, :paused(start + delay)),
  ) == turn_rule
}

test "a successful trial can't leave its kind paused" {
  expect broken_by_trial(:success, :paused(start + 30s)) == turn_rule
}

test "a trial goes out only when it's due, and its kind names it" {
  (trial_at, named_trial) = (start + each(0ms, 1ms), each("a", "b"))
  before = state_with(waiting_job, Circuit { ..paused, mode: :paused(trial_at) })
  expect broken_by(before, state => {
    move_job(edit state, waiting_job, trial_job)
    set_mode(edit state, :on_trial(named_trial))
    set_trials(edit state, 1)
  }) == if trial_at == start and named_trial == "a" { "" } else { turn_rule }

  expect broken_by(state_with(trial_job, on_trial), state => set_mode(edit state, :on_trial("c")))
    == turn_rule
}

fn set_trials(edit state: State, trials: Int) {
  _ = state.kinds.update("mail", kind => { kind.circuit.trials = trials })
}

const number_rule = "the trials of each pause are numbered from 1"

test "a trial takes the next number, and nothing else takes one" {
  trials = each(0, 2, 3, 4)
  before = state_with(waiting_job, Circuit { ..paused, trials: 2 })
  expect broken_by(before, state => {
    move_job(edit state, waiting_job, trial_job)
    set_mode(edit state, :on_trial("a"))
    set_trials(edit state, trials)
  }) == if trials == 3 { "" } else { number_rule }

  expect broken_by(before, state => set_trials(edit state, trials))
    == if trials == 2 { "" } else { number_rule }
}

test "a pause's trials don't go on from the numbers of the last pause" {
  trials = each(0, 3)
  expect broken_by(state_with(running_job, Circuit { trials: 3 }), state => {
    move_job(edit state, running_job, charged_job)
    state.history.insert(("a", 1), Attempt { ..ended_attempt, outcome: :temporary_failure })
    set_paused(edit state, start + 30s)
    set_trials(edit state, trials)
  }) == if trials == 0 { "" } else { number_rule }
}

test "every other trial goes to the job that has been ready longest" {
  (number, is_oldest) = (each(1..=4), each(false, true))
  var before = state_with(waiting_job, Circuit { ..paused, trials: number - 1 })
  other_ready_at = if is_oldest { start + 1ms } else { start - 1ms }
  before.jobs.insert("b", Job { ..waiting_job, status: :waiting(other_ready_at) })
  expect broken_by(before, state => {
    move_job(edit state, waiting_job, trial_job)
    set_mode(edit state, :on_trial("a"))
    set_trials(edit state, number)
  })
    == if is_oldest or number is 1 | 3 {
      ""
    } else {
      "every other trial goes to the job that has been ready longest"
    }
}

const downtime_rule = "downtime counts against neither a job nor its kind"

// Returns the rule that's broken if the running job's lease is taken back in this way, by a server
// that started this long after the lease's end. That happens `lateness` after its end.
fn broken_by_expiry(
  started_after: Duration,
  attempts_left: Int,
  is_excused: Bool,
  circuit: Circuit = Circuit {},
  granted: Lease = lease,
  lateness: Duration = 1s,
) -> Text {
  was = Job { ..running_job, status: :running(granted) }
  now = granted.ends_at + lateness
  expired = Attempt {
    ..ended_attempt,
    lease: granted,
    outcome: :lease_expired,
    ended_at: now,
    is_excused,
  }

  broken_by(state_with(was), "", now, state => {
    state.server_started_at = granted.ends_at + started_after
    move_job(edit state, was, Job { ..was, status: :waiting(now + 40s), attempts_left })
    state.history.insert(("a", 1), expired)
    _ = state.kinds.update("mail", kind => { kind.circuit = circuit })
  })
}

test "downtime counts against neither a job nor its kind" {
  expect broken_by_expiry(0ms, 3, true) == ""
  expect broken_by_expiry(0ms, 2, true) == downtime_rule
  expect broken_by_expiry(0ms, 3, false) == history_rule

  now = lease.ends_at + 1s
  sampled = Circuit { mode: :active([Sample { ended_at: now, has_failed: true }]) }
  for circuit in [sampled, Circuit { ..paused, mode: :paused(now + 30s) }] {
    expect broken_by_expiry(0ms, 3, true, circuit) == downtime_rule
  }
}

test "a lease that had time when the server started, or was granted since, isn't excused" {
  (started_after, granted) =
    each((-1ms, lease), (0ms, Lease { ..lease, server_started_at: lease.ends_at }))
  expect broken_by_expiry(started_after, 2, false, granted: granted) == ""
  expect broken_by_expiry(started_after, 3, false, granted: granted) == attempts_rule
  expect broken_by_expiry(started_after, 2, true, granted: granted) == history_rule
}

test "a lease that's taken back 30 seconds late counts against neither a job nor its kind" {
  rule = "a lease that's taken back 30 seconds late counts against neither a job nor its kind"
  lateness = each(30s, 1m, 100_000h)
  expect broken_by_expiry(-1ms, 3, true, lateness: lateness) == ""
  expect broken_by_expiry(-1ms, 2, true, lateness: lateness) == rule
  expect broken_by_expiry(-1ms, 3, false, lateness: lateness) == history_rule

  now = lease.ends_at + lateness
  sampled = Circuit { mode: :active([Sample { ended_at: now, has_failed: true }]) }
  for circuit in [sampled, Circuit { ..paused, mode: :paused(now + 30s) }] {
    expect broken_by_expiry(-1ms, 3, true, circuit, lateness: lateness) == rule
  }
}

test "a lease that's taken back under 30 seconds late isn't excused" {
  lateness = each(0ms, 30s - 1ms)
  expect broken_by_expiry(-1ms, 2, false, lateness: lateness) == ""
  expect broken_by_expiry(-1ms, 3, false, lateness: lateness) == attempts_rule
  expect broken_by_expiry(-1ms, 2, true, lateness: lateness) == history_rule
}

fn set_hold(edit state: State, is_held: Bool, holds: Int) {
  _ = state.kinds.update("mail", kind => { kind = Kind { ..kind, is_held, holds } })
}

// Returns a State that has just this job, in a kind that has been held once.
fn state_after_hold(job: Job, is_held: Bool) -> State {
  var state = state_with(job)
  set_hold(edit state, is_held, 1)
  state
}

test "a held kind hands out no job, and a lease knows of the holds before it" {
  (is_held, holds) = (each(false, true), each(0..=2))
  job = Job { ..running_job, status: :running(Lease { ..lease, holds }) }
  before = state_after_hold(waiting_job, is_held)
  expect broken_by(before, state => move_job(edit state, waiting_job, job))
    == if not is_held and holds == 1 { "" } else { "a held kind hands out no job" }
}

test "a hold counts against neither a job nor its kind" {
  rule = "a hold counts against neither a job nor its kind"
  sampled = Circuit { mode: :active([Sample { ended_at: start, has_failed: true }]) }
  before = state_after_hold(running_job, each(false, true))
  for (attempts_left, is_excused, circuit, expected) in [
    (3, true, Circuit {}, ""),
    (2, true, Circuit {}, rule),
    (3, true, sampled, rule),
    (3, false, Circuit {}, history_rule),
  ] {
    attempt = Attempt { ..ended_attempt, outcome: :temporary_failure, is_excused }
    expect broken_by(before, state => {
      move_job(edit state, running_job, Job { ..charged_job, attempts_left })
      state.history.insert(("a", 1), attempt)
      _ = state.kinds.update("mail", kind => { kind.circuit = circuit })
    }) == expected
  }
}

test "every hold is counted" {
  (was_held, is_held, holds) = (each(false, true), each(false, true), each(0..=2))
  is_right = holds == if is_held and not was_held { 2 } else { 1 }
  before = state_after_hold(waiting_job, was_held)
  expect broken_by(before, state => set_hold(edit state, is_held, holds))
    == if is_right { "" } else { "every hold is counted" }
}

test "a hold or a release changes nothing else" {
  rule = "a hold or a release changes nothing else"
  expect broken_by(state_with(waiting_job), state => {
    set_hold(edit state, true, 1)
    move_job(edit state, waiting_job, running_job)
  }) == rule

  expect broken_by(state_after_hold(waiting_job, true), state => {
    set_hold(edit state, false, 1)
    set_mode(edit state, :active([Sample { ended_at: start, has_failed: false }]))
  }) == rule

  expect broken_by(State {}, state => state.kinds.insert("mail", Kind { is_held: true, holds: 1 }))
    == rule
}

const parking_rule = "parking by an operator counts against neither a job nor its kind"

// Returns the rule that's broken if the caller parks this job, and leaves its kind with `circuit`.
fn broken_by_parking(
  was: Job,
  attempts_left: Int = 3,
  circuit: Circuit = Circuit {},
  row: Attempt = Attempt { ..ended_attempt, outcome: :stopped, is_excused: true },
  caller: Str = "olga",
) -> Text {
  broken_by(state_with(was), caller, start, state => {
    move_job(edit state, was, Job { ..was, status: :parked(:operator), attempts_left })
    if was.stage() == :running { state.history.insert(("a", 1), row) }
    _ = state.kinds.update("mail", kind => { kind.circuit = circuit })
  })
}

test "parking by an operator counts against neither a job nor its kind" {
  was = each(waiting_job, running_job)
  expect broken_by_parking(was) == ""
  expect broken_by_parking(running_job, attempts_left: each(2, 4)) == parking_rule

  sampled = Circuit { mode: :active([Sample { ended_at: start, has_failed: true }]) }
  expect broken_by_parking(was, circuit: sampled) == parking_rule
  expect broken_by_parking(running_job, circuit: Circuit { ..paused, mode: :paused(start + 30s) })
    == parking_rule
}

test "a stopped trial doesn't reopen its kind" {
  mode: Mode = each(:paused(start + 30s), :active([]))
  row = Attempt { ..ended_attempt, lease: trial_lease, outcome: :stopped, is_excused: true }
  before = state_with(trial_job, Circuit { ..on_trial, mode: :on_trial("a") })
  expect broken_by(before, "olga", start, state => {
    move_job(edit state, trial_job, Job { ..trial_job, status: :parked(:operator) })
    state.history.insert(("a", 1), row)
    set_mode(edit state, mode)
  }) == if mode is :paused(_) { "" } else { parking_rule }
}

test "only an operator parks a job for `operator`, and only one that's waiting or running" {
  expect broken_by_parking(each(waiting_job, running_job), caller: "wes")
    == "only an operator parks a job for `operator`"
  expect broken_by_parking(done_job) == step_rule
  expect broken_by_parking(Job { ..running_job, status: :parked(:permanent_failure) }) == step_rule
  expect broken_by_step(waiting_job, Job { ..waiting_job, status: :parked(:permanent_failure) })
    == step_rule
}

test "a stopped attempt's row says so, and is excused" {
  row = Attempt { ..ended_attempt, outcome: each(Outcome.all), is_excused: each(false, true) }
  expect broken_by_parking(running_job, row: row)
    == if row.outcome == :stopped and row.is_excused { "" } else { history_rule }
}
