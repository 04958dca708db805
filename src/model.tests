// Compares the queue with a slow, plain model that has no indexes and no counters.
import json
import random
import server/saved_state
import ./job { KindName, MaxAttempts, Outcome, Priority, Stage }
import ./picking
import ./queue { NewJob, Report }
import ./state { State }

data ModelJob {
  kind: Text,
  priority: Int,
  allowed: Int,
  since: Moment,  // when it's ready
  stage: Stage = :waiting,
  failures: Int = 0,
  attempts: Int = 0,
  is_trial: Bool = false,
  has_met_pause: Bool = false,  // during its latest attempt
}

// `trial_at` is none unless the kind is paused.
data ModelKind { results: List<(Moment, Bool)> = [], trial_at: Moment? = none }

type Model { jobs: List<ModelJob> = [], kinds: Map<Text, ModelKind> = Map() }

fn Model.hand_out(edit self, kinds: [KindName], now: Moment) -> Int? {
  var offers = List<(Int, Moment, Int)>()
  for name in kinds {
    ready = List.filled_by(@jobs.size, at => at).filter(at => {
      @jobs[at].kind == name and @jobs[at].stage == :waiting and @jobs[at].since <= now
    })

    if @kinds.get(name)?.trial_at is some(due) {
      if due > now or @jobs.any(job => job.kind == name and job.is_trial) { continue }
      oldest = ready.min_by(at => @jobs[at].since) else continue
      for at in ready {
        offers.push((-@jobs[at].priority, max(due, @jobs[oldest].since), oldest))
      }
    } else {
      for at in ready { offers.push((-@jobs[at].priority, @jobs[at].since, at)) }
    }
  }

  (_, _, chosen) = try offers.min()
  edit job = @jobs[chosen]
  job.stage = :running
  job.attempts += 1
  job.is_trial = @kinds.get(job.kind)?.trial_at is not none
  job.has_met_pause = job.is_trial
  chosen
}

fn Model.finish(edit self, at: Int, outcome: Outcome, now: Moment) {
  was = copy @jobs[at]
  edit job = @jobs[at]
  job.is_trial = false
  if outcome != :success and not was.has_met_pause { job.failures += 1 }
  job.since = now + Duration.from_seconds(min(10 * 2.pow(was.failures), 3600))
  job.stage = if outcome == :success {
    :done
  } else if outcome == :permanent_failure or job.failures == job.allowed {
    :parked
  } else {
    :waiting
  }

  edit kind = @kinds.get_or_insert(was.kind, ModelKind {})
  if was.is_trial {
    kind = ModelKind { trial_at: if outcome == :success { none } else { now + 30s } }
  } else if not was.has_met_pause {
    kind.results.push((now, outcome != :success))
    recent = kind.results.last_items(20).filter(((time, _)) => time + 1h > now)
    failed = recent.count(((_, has_failed)) => has_failed)
    if outcome != :success and recent.size >= 10 and failed > recent.size - failed {
      kind.trial_at = now + 30s
      for edit other in @jobs {
        if other.kind == was.kind { other.has_met_pause = true }
      }
    }
  }
}

fn id_of(at: Int) -> Text { at.zero_pad(4) }

const kind_names: List<KindName> = ["mail", "mail.bulk"]

// Takes one random step in both.
fn step(edit state: State, edit model: Model, edit rng: random.Rng, now: Moment) {
  roll = rng.below(10)
  if roll < 2 {
    kind = kind_names[rng.below(2)]
    priority = Priority([0, 1, 50, 100][rng.below(4)])
    max_attempts = MaxAttempts(1 + rng.below(4))
    new = NewJob { kind, payload: json.encode_raw(1), priority, max_attempts }
    _ = queue.submit(edit state, id_of(model.jobs.size), new, "shop", now)
    model.jobs.push(ModelJob { kind, priority, allowed: max_attempts, since: now })
  } else if roll < 6 {
    kinds = kind_names.filter(_ => rng.below(4) > 0)
    id = picking.next_job(state, kinds, now)
    expect id == model.hand_out(kinds, now).map(at => id_of(at))
    if id is some(chosen) { _ = queue.start(edit state, chosen, "wes", now, 1000h) }
  } else if roll < 9 {
    at = any_job(model, :running, edit rng) else return
    outcomes: List<Outcome> = [
      :success,
      :success,
      :temporary_failure,
      :temporary_failure,
      :permanent_failure,
      :lease_expired,
    ]
    outcome = outcomes[rng.below(outcomes.size)]
    if outcome == :lease_expired {
      queue.expire_lease(edit state, id_of(at), now)
    } else {
      sent = Report { worker: "wes", attempt: model.jobs[at].attempts, outcome }
      _ = queue.report(edit state, id_of(at), sent, now)
    }

    model.finish(at, outcome, now)
  } else {
    at = any_job(model, :parked, edit rng) else return
    _ = queue.revive(edit state, id_of(at), now)
    model.jobs[at] = ModelJob { ..model.jobs[at], stage: :waiting, failures: 0, since: now }
  }
}

fn any_job(model: Model, stage: Stage, edit rng: random.Rng) -> Int? {
  found = List.filled_by(model.jobs.size, at => at).filter(at => model.jobs[at].stage == stage)
  if found.is_empty() { none } else { found[rng.below(found.size)] }
}

fn expect_same(state: State, model: Model) {
  for at, modeled in model.jobs {
    job = state.jobs.get(id_of(at)) else panic("a job was lost")
    expect job.stage() == modeled.stage and job.is_trial() == modeled.is_trial
    expect job.attempts_left == modeled.allowed - modeled.failures
    if job.status is :waiting(ready_at) { expect ready_at == modeled.since }
  }

  for (name, kind) in state.kinds.all().to_list() {
    expect (kind.circuit.mode is :active(_)) == (model.kinds.get(name)?.trial_at is none)
    for stage in Stage.all {
      expect kind.counts.at(stage)
        == model.jobs.count(job => job.kind == name and job.stage == stage)
    }
  }
}

test "the queue agrees with the model, and keeps the store's rules" {
  var rng = random.new(each(0..30)), state = State {}, model = Model {}, now = Moment.epoch()
  for _ in 0..600 {
    now += if rng.below(200) == 0 { 55m } else { [0s, 0s, 1s, 10s][rng.below(4)] }
    before = copy state
    step(edit state, edit model, edit rng, now)
    expect_same(state, model)

    var tx = saved_state.fake_tx("", now)
    saved_state.run_rules(before, state, edit tx)
    expect tx.broken_rule is none
  }

  // A run that never paused a kind would have tested little.
  expect state.kinds.all().values().any(kind => kind.circuit.pauses > 0)
}
