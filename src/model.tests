// Compares the queue with a slow, plain model that has no indexes and no counters.
import error
import json
import random
import server/saved_state
import ./access { Role }
import ./batches { Action, AttemptCount, Batch, Filter }
import ./job { KindName, MaxAttempts, Outcome, Priority, Stage, UniqueKey }
import ./picking
import ./queue { NewJob, Report, ServerStart }
import ./state { State }
import ./views { AttemptView, LeaseView }

data ModelJob {
  kind: Text,
  priority: Int,
  allowed: Int,
  since: Moment,  // when it's ready
  producer: Text = "shop",
  unique_key: Text? = none,
  stage: Stage = :waiting,
  failures: Int = 0,
  lease: LeaseView? = none,
  has_met_pause: Bool = false,     // during its latest attempt
  has_met_hold: Bool = false,      // the same
  has_met_downtime: Bool = false,  // its latest lease was already over at a start
  history: List<AttemptView> = [],
}

fn ModelJob.is_trial(self) -> Bool { @lease?.trial == true }

// `trial_at` is none unless the kind is paused.
data ModelKind {
  results: List<(Moment, Bool)> = [],
  trial_at: Moment? = none,
  is_newests_turn: Bool = true,
  pauses: Int = 0,
  is_held: Bool = false,
}

type Model {
  jobs: List<ModelJob> = [],
  kinds: Map<Text, ModelKind> = Map(),
  started_at: Moment = Moment.epoch(),
}

// Returns the job that the submission matches, or none if it makes one.
fn Model.submit(edit self, new: NewJob, producer: Str, now: Moment) -> Int? {
  for at, job in @jobs {
    if job.stage != :waiting or job.kind != new.kind or job.producer != producer { continue }
    if new.unique_key is some(key) and job.unique_key == key { return at }
  }

  @jobs.push(ModelJob {
    kind: new.kind,
    priority: new.priority,
    allowed: new.max_attempts,
    since: now,
    producer,
    unique_key: new.unique_key,
  })

  none
}

fn Model.hand_out(edit self, kinds: [KindName], now: Moment, ends_at: Moment) -> Int? {
  var offers = List<(Int, Moment, Int)>()
  for name in kinds {
    if @kinds.get(name)?.is_held == true { continue }
    ready = List.filled_by(@jobs.size, at => at).filter(at => {
      @jobs[at].kind == name and @jobs[at].stage == :waiting and @jobs[at].since <= now
    })

    if @kinds.get(name)?.trial_at is some(due) {
      if due > now or @jobs.any(job => job.kind == name and job.is_trial()) { continue }
      oldest = ready.min_by(at => @jobs[at].since) else continue
      for at in ready {
        offers.push((-@jobs[at].priority, max(due, @jobs[oldest].since), oldest))
      }
    } else {
      for at in ready { offers.push((-@jobs[at].priority, @jobs[at].since, at)) }
    }
  }

  (_, _, first) = try offers.min()
  chosen = @take_turn(first, now)
  edit job = @jobs[chosen]
  job.stage = :running
  trial = @kinds.get(job.kind)?.trial_at is not none
  attempt = job.history.size + 1
  job.lease = LeaseView { attempt, worker: "wes", started_at: now, ends_at, trial }
  job.has_met_pause = trial
  job.has_met_hold = false
  job.has_met_downtime = false
  chosen
}

// Returns the job that goes out when this one is first in line.
fn Model.take_turn(edit self, first: Int, now: Moment) -> Int {
  name = copy @jobs[first].kind
  edit kind = @kinds.get(name) else return first
  if kind.trial_at is none { return first }
  kind.is_newests_turn = not kind.is_newests_turn
  if kind.is_newests_turn { return first }
  @jobs.find_last_where(job => {
    job.kind == name and job.stage == :waiting and job.since <= now and job.history.is_empty()
  }) else first
}

fn Model.restart(edit self, now: Moment) {
  @started_at = now
  for edit job in @jobs {
    if job.lease is some(lease) and lease.ends_at <= now { job.has_met_downtime = true }
  }
}

fn Model.set_held(edit self, name: Str, is_held: Bool) {
  @kinds.get_or_insert(name, ModelKind {}).is_held = is_held
  for edit job in @jobs {
    if is_held and job.kind == name { job.has_met_hold = true }
  }
}

fn Model.park(edit self, at: Int, now: Moment) {
  if @jobs[at].stage == :running { @finish(at, :stopped, now) } else { @jobs[at].stage = :parked }
}

fn Model.revive(edit self, at: Int, now: Moment) {
  @jobs[at] = ModelJob { ..@jobs[at], stage: :waiting, failures: 0, since: now }
}

// Returns how many jobs it changed.
fn Model.change_many(edit self, action: Action, name: Str, min_attempts: Int, now: Moment) -> Int {
  var changed = 0
  for at in 0..@jobs.size {
    if @jobs[at].kind != name or @jobs[at].history.size < min_attempts { continue }
    match (action, @jobs[at].stage) {
      (:park, :waiting) => @park(at, now)
      (:revive, :parked) => @revive(at, now)
      else => continue
    }

    changed += 1
  }

  changed
}

fn Model.finish(edit self, at: Int, outcome: Outcome, now: Moment) {
  was = copy @jobs[at]
  edit job = @jobs[at]
  lease = job.lease.take() else panic("the job isn't running")
  is_late = outcome == :lease_expired and now - lease.ends_at >= 30s
  excused =
    was.has_met_pause or was.has_met_hold or was.has_met_downtime or is_late or outcome == :stopped
  job.history.push(AttemptView {
    attempt: lease.attempt,
    worker: lease.worker,
    started_at: lease.started_at,
    ended_at: now,
    outcome,
    message: none,
    trial: lease.trial,
    excused,
  })

  if outcome != :success and not excused { job.failures += 1 }
  job.since = now + Duration.from_seconds(min(10 * 2.pow(was.failures), 3600))
  job.stage = if outcome == :success {
    :done
  } else if outcome is :permanent_failure | :stopped or job.failures == job.allowed {
    :parked
  } else {
    :waiting
  }

  edit kind = @kinds.get_or_insert(was.kind, ModelKind {})
  if lease.trial {
    kind.results = []
    kind.trial_at = if outcome == :success { none } else { now + 30s }
  } else if not excused {
    kind.results.push((now, outcome != :success))
    recent = kind.results.last_items(20).filter(((time, _)) => time + 1h > now)
    failed = recent.count(((_, has_failed)) => has_failed)
    if outcome != :success and recent.size >= 10 and failed > recent.size - failed {
      kind.trial_at = now + 30s
      kind.is_newests_turn = true
      kind.pauses += 1
      for edit other in @jobs {
        if other.kind == was.kind { other.has_met_pause = true }
      }
    }
  }
}

fn id_of(at: Int) -> Text { at.zero_pad(4) }

const kind_names: List<KindName> = ["mail", "mail.bulk"]

const unique_keys: List<UniqueKey?> = [none, "a", "a", "ab"]

// Takes one random step in both, and returns who took it.
fn step(
  edit state: State,
  edit model: Model,
  edit rng: random.Rng,
  now: Moment,
  has_keys: Bool,
) -> Text {
  if rng.below(50) == 0 {
    model.restart(now)
    return ""
  }

  server = ServerStart { at: model.started_at }
  roll = rng.below(10)
  if roll < 2 {
    kind = kind_names[rng.below(2)]
    priority = Priority([0, 1, 50, 100][rng.below(4)])
    max_attempts = MaxAttempts(1 + rng.below(4))
    unique_key = if has_keys { unique_keys[rng.below(unique_keys.size)] } else { none }
    producer = if has_keys and rng.below(4) == 0 { "blog" } else { "shop" }
    new = NewJob { kind, payload: json.encode_raw(1), priority, max_attempts, unique_key }
    found = queue.already_waiting(state, new, producer).map(((id, _)) => copy id)
    if found is none {
      _ = queue.submit(edit state, id_of(model.jobs.size), new, producer, now)
    }

    expect found == model.submit(new, producer, now).map(at => id_of(at))
    producer
  } else if roll < 6 {
    kinds = kind_names.filter(_ => rng.below(4) > 0)
    lease_time = [1s, 10s, 5m, 24h, 24h][rng.below(5)]
    id = picking.next_job(state, kinds, now)
    expect id == model.hand_out(kinds, now, now + lease_time).map(at => id_of(at))
    if id is some(chosen) {
      _ = queue.start(edit state, chosen, "wes", now, lease_time, server)
    }

    "wes"
  } else if roll < 9 {
    at = any_job(model, :running, edit rng) else return ""
    lease = copy model.jobs[at].lease else panic("a running job has a lease")
    outcomes: List<Outcome> = [
      :success,
      :success,
      :temporary_failure,
      :temporary_failure,
      :permanent_failure,
    ]
    outcome = outcomes[rng.below(outcomes.size)]
    sent = Report { worker: "wes", attempt: lease.attempt, outcome }
    if now >= lease.ends_at {
      expect queue.report(edit state, id_of(at), sent, now) fails error.Error { status: 409, .. }
      queue.expire_lease(edit state, id_of(at), now, server)
      model.finish(at, :lease_expired, now)
      return ""
    }

    _ = queue.report(edit state, id_of(at), sent, now)
    model.finish(at, outcome, now)
    "wes"
  } else {
    at = any_job(model, :parked, edit rng) else return ""
    _ = queue.revive(edit state, id_of(at), now)
    model.revive(at, now)
    "olga"
  }
}

// Takes one of the steps that an operator takes in an incident.
fn intervene(edit state: State, edit model: Model, edit rng: random.Rng, now: Moment) -> Text {
  if model.jobs.is_empty() { return "" }
  if rng.below(3) == 0 {
    at = any_job(model, if rng.below(2) == 0 { :waiting } else { :running }, edit rng)
      else return ""
    _ = queue.park(edit state, id_of(at), now)
    model.park(at, now)
    return "olga"
  }

  name = copy model.jobs[rng.below(model.jobs.size)].kind
  if rng.below(4) == 0 {
    (action, fewest) = (Action.all[rng.below(2)], AttemptCount(rng.below(4)))
    changed = model.change_many(action, name, fewest, now)
    expect batches.apply(edit state, action, name, Filter { min_attempts: fewest }, now)
      == Batch { changed, more: false }
    return "olga"
  }

  is_held = rng.below(5) == 0
  _ = queue.set_held(edit state, name, is_held)
  model.set_held(name, is_held)
  "olga"
}

fn any_job(model: Model, stage: Stage, edit rng: random.Rng) -> Int? {
  found = List.filled_by(model.jobs.size, at => at).filter(at => model.jobs[at].stage == stage)
  if found.is_empty() { none } else { found[rng.below(found.size)] }
}

// Compares what callers would be shown.
fn expect_same(state: State, model: Model) {
  for at, modeled in model.jobs {
    job = views.of_job(id_of(at), state.jobs.get(id_of(at)) else panic("a job was lost"))
    expect job.state == modeled.stage and job.lease == modeled.lease
    expect job.priority == modeled.priority and job.unique_key == modeled.unique_key
    expect job.attempts_left == modeled.allowed - modeled.failures
    expect job.ready_at == if modeled.stage == :waiting { some(modeled.since) } else { none }
  }

  for (name, stored) in state.kinds.all().to_list() {
    kind = views.of_kind(name, stored)
    modeled = model.kinds.get(name) else ModelKind {}
    trial = model.jobs.find_where(job => job.kind == name and job.is_trial())
    expect kind.paused == (modeled.trial_at is not none) and kind.pauses == modeled.pauses
    expect kind.held == modeled.is_held
    expect kind.trial_job == trial.map(at => id_of(at))
    expect kind.next_trial_at == if trial is none { modeled.trial_at } else { none }
    for stage in Stage.all {
      expect kind.counts.at(stage)
        == model.jobs.count(job => job.kind == name and job.stage == stage)
    }
  }
}

fn expect_same_histories(state: State, model: Model) {
  for at, modeled in model.jobs {
    rows = state.history.all().under(id_of(at)).to_list()
    expect rows.map((((_, number), attempt)) => views.of_attempt(number, attempt))
      == modeled.history
  }
}

fn run_both(seed: Int, has_incidents: Bool, has_keys: Bool = false) -> (State, Model) {
  var rng = random.new(seed), state = State {}, model = Model {}, now = Moment.epoch()
  for _ in 0..600 {
    now += if rng.below(200) == 0 { 55m } else { [0s, 0s, 1s, 10s][rng.below(4)] }
    before = copy state
    caller = if has_incidents and rng.below(8) == 0 {
      intervene(edit state, edit model, edit rng, now)
    } else {
      step(edit state, edit model, edit rng, now, has_keys)
    }

    expect_same(state, model)

    var tx = saved_state.fake_tx(caller, now, if caller == "olga" { Int(Role.operator) } else { 0 })
    saved_state.run_rules(before, state, edit tx)
    expect tx.broken_rule is none
  }

  expect_same_histories(state, model)
  (state, model)
}

test "the queue agrees with the model, and keeps the store's rules" {
  (state, model) = run_both(each(0..30), has_incidents: false)

  // A run that never paused a kind, or never let a lease run out, would have tested little.
  expect model.jobs.any(job => job.history.any(attempt => attempt.outcome == :lease_expired))
  expect state.kinds.all().values().any(kind => kind.circuit.pauses > 0)
}

test "the queue agrees with the model while an operator steps in" {
  (_, model) = run_both(each(0..20), has_incidents: true)
  expect model.jobs.any(job => job.has_met_hold and not job.history.is_empty())
  expect model.jobs.any(job => job.history.any(attempt => attempt.outcome == :stopped))
}

test "the queue agrees with the model when submissions have unique keys" {
  (_, model) = run_both(each(0..20), has_incidents: true, has_keys: true)
  expect model.jobs.count(job => job.unique_key == "a") > 4
}
