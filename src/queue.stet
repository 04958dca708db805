// What producers, workers and operators do to the stored queue. Each function is a part of one
// change.
import error
import json { Json, RawJson }
import ./job { Attempt, Job, KindName, Lease, MaxAttempts, Outcome, Priority, UniqueKey }
import ./kind { Kind }
import ./state { State }

// Kinds are kept in memory, so a producer that put an id in each kind's name could fill it.
const max_kinds = 10_000

pub data NewJob is Json {
  kind: KindName,
  payload: RawJson,
  priority: Priority = 50,
  max_attempts: MaxAttempts = 5,
  unique_key: UniqueKey? = none,
}

pub fn submit(edit state: State, id: Str, new: NewJob, producer: Str, now: Moment) -> Job {
  claim succeeds
    == ((old state).kinds.row(new.kind) is not none or (old state).kinds.count_in(:all) < 10_000)
  claim if succeeds {
    state.jobs.row(id) == result
      and result.kind == new.kind
      and result.priority == new.priority
      and result.max_attempts == new.max_attempts
      and result.unique_key == new.unique_key
      and result.status == :waiting(now)
      and state.payloads.row(id) is some(payload)
      and payload == new.payload.text()
  }

  if not state.kinds.has(new.kind) and state.kinds.size() >= max_kinds {
    fail error.conflict("There are already {max_kinds} kinds of job.", code: "too_many_kinds")
  }

  var kind = state.kinds.get(new.kind) else Kind {}
  kind.submitted += 1
  kind.counts.add(:waiting, 1)
  state.kinds.put(new.kind, kind)

  job = Job {
    kind: new.kind,
    priority: new.priority,
    max_attempts: new.max_attempts,
    producer,
    submitted_at: now,
    status: :waiting(now),
    attempts_left: new.max_attempts,
    unique_key: new.unique_key,
  }

  state.jobs.insert(id, job)
  state.payloads.insert(id, new.payload.text())
  job
}

// Returns the waiting job that makes this submission needless, with its id. The producer is shown
// that job, so another producer's is never a match.
pub fn already_waiting(state: State, new: NewJob, producer: Str) -> (Text, Job)? {
  claim if result is some((id, job)) { state.jobs.row(id) == job and job.producer == producer }

  key = try new.unique_key
  id = try state.earliest_waiting(new.kind, producer, key)
  job = state.jobs.get(id) else panic("a job in an index is there")
  is_same_chore = job.kind == new.kind and job.producer == producer and job.unique_key == key
  if not is_same_chore or job.stage() != :waiting { panic("a job is as its index says") }
  (id, job)
}

pub fn payload_of(state: State, id: Str) -> RawJson {
  text = state.payloads.get(id) else panic("every job is saved with a payload")
  RawJson.read_json(text) else panic("a payload was JSON when it was saved")
}

// When this run of the server began. Each change that grants a lease or takes one back saves it, so
// nothing has to be written at the start itself, when the disk may be full.
pub data ServerStart { at: Moment }

// Starts an attempt at a job that `picking.next_job` chose.
pub fn start(
  edit state: State,
  id: Str,
  worker: Str,
  now: Moment,
  lease_time: Duration,
  server: ServerStart,
) -> Job {
  claim state.jobs.row(id) == result
  claim result.status is :running(lease) and lease.ends_at == now + lease_time

  state.server_started_at = server.at
  var job = state.jobs.get(id) else panic("the job has just been picked")
  var kind = kind_of(state, job)
  if kind.is_held { panic("a job is never picked from a kind that's held") }
  permit = kind.circuit.begin_attempt(id, now)
  job.start(Lease {
    worker,
    started_at: now,
    ends_at: now + lease_time,
    permit,
    server_started_at: server.at,
    holds: kind.holds,
  })

  kind.counts.move(:waiting, :running)
  state.kinds.put(job.kind, kind)
  state.jobs.put(id, job)
  job
}

// Returns whether this attempt is still running, and its lease hasn't run out.
pub fn is_leased(state: State, id: Str, attempt: Int, now: Moment) -> Bool {
  job = state.jobs.get(id) else panic("no job is ever removed")
  job.attempts == attempt and job.status is :running(lease) and now < lease.ends_at
}

// A worker's word on how one of its attempts went.
pub data Report { worker: Text, attempt: Int, outcome: Outcome, message: Text? = none }

// A worker may send the same outcome again, as when the reply was lost, and that changes nothing.
pub fn report(edit state: State, id: Str, sent: Report, now: Moment) -> Job {
  spec is_on_live_lease = (old state).jobs.row(id) is some(was)
    and was.attempts == sent.attempt
    and was.status is :running(granted)
    and granted.worker == sent.worker
    and now < granted.ends_at

  // A report that comes in time is taken, and what's recorded is what the worker said.
  claim if is_on_live_lease { succeeds }
  claim if succeeds {
    state.history.row((id, sent.attempt)) is some(recorded)
      and recorded.outcome == sent.outcome
      and recorded.lease.worker == sent.worker
      and (recorded.message == sent.message or not is_on_live_lease)
  }

  claim if not is_on_live_lease { identical(state, old state) }

  job = error.found(state.jobs.get(id))
  if job.status is :running(lease) and sent.attempt == job.attempts {
    if lease.worker != sent.worker { fail error.forbidden() }
    if now >= lease.ends_at { fail lease_expired() }  // `expire_lease` may be running late.
    return end_attempt(edit state, id, sent.outcome, sent.message, now)
  }

  ended = error.found(state.history.get((id, sent.attempt)))
  if ended.lease.worker != sent.worker { fail error.forbidden() }
  if ended.outcome == :lease_expired { fail lease_expired() }
  if ended.outcome != sent.outcome {
    fail error.conflict("That attempt has already ended another way.", code: "attempt_ended")
  }

  job
}

fn lease_expired() -> error.Error {
  error.conflict("That attempt's lease has run out.", code: "lease_expired")
}

// Takes a job back from a worker that didn't report in time.
pub fn expire_lease(edit state: State, id: Str, now: Moment, server: ServerStart) {
  claim state.server_started_at == server.at

  if state.jobs.get(id)?.status is some(:running(lease)) and now < lease.ends_at {
    panic("a lease only falls due once it has ended")
  }

  state.server_started_at = server.at
  _ = end_attempt(edit state, id, :lease_expired, none, now)
}

fn end_attempt(edit state: State, id: Str, outcome: Outcome, message: Text?, now: Moment) -> Job {
  was = state.jobs.get(id) else panic("a job that's running is there")
  :running(lease) = was.status else panic("only a running job's attempt is ended")
  var kind = kind_of(state, was)
  if was.is_trial() and kind.circuit.mode != :on_trial(id) { panic("a kind names its trial job") }

  // An attempt is excused if something other than its job may be to blame. It then costs the job
  // nothing, and isn't one of the kind's recent attempts.
  is_excused = outcome == :stopped
    or kind.circuit.was_paused_during(lease.permit)
    or kind.was_held_during(lease)
    or lease.ran_out_in_downtime(state.server_started_at)
    or lease.ran_out_long_ago(now)
  job = was.after_attempt(outcome, is_excused, now)

  // Every trial is excused, but its outcome still decides whether the pause goes on.
  if not is_excused or was.is_trial() {
    kind.circuit.end_attempt(lease.permit, has_failed: outcome != :success, now: now)
  }

  kind.counts.move(:running, job.stage())
  state.kinds.put(job.kind, kind)
  state.jobs.put(id, job)
  state.history.insert((id, job.attempts), Attempt {
    lease,
    ended_at: now,
    outcome,
    message,
    is_excused,
  })

  job
}

// Parks a job for `operator`. If it's running, its attempt ends at once.
pub fn park(edit state: State, id: Str, now: Moment) -> Job {
  claim succeeds == ((old state).jobs.row(id)?.status is some(:waiting(_) | :running(_)))
  claim if succeeds {
    state.jobs.row(id) == result and result.status == :parked(:operator)
  }

  if state.jobs.get(id)?.status is some(:running(_)) {
    return end_attempt(edit state, id, :stopped, none, now)
  }

  park_waiting(edit state, id)
}

pub fn park_waiting(edit state: State, id: Str) -> Job {
  was = error.found(state.jobs.get(id))
  if was.status is not :waiting(_) {
    fail error.conflict("Only a waiting or running job can be parked.", code: "not_parkable")
  }

  var kind = kind_of(state, was)
  job = Job { ..was, status: :parked(:operator) }
  kind.counts.move(:waiting, :parked)
  state.kinds.put(job.kind, kind)
  state.jobs.put(id, job)
  job
}

pub fn revive(edit state: State, id: Str, now: Moment) -> Job {
  claim succeeds == ((old state).jobs.row(id)?.status is some(:parked(_)))
  claim if succeeds { state.jobs.row(id)?.status == :waiting(now) }

  was = error.found(state.jobs.get(id))
  if was.status is not :parked(_) {
    fail error.conflict("Only a parked job can be revived.", code: "not_parked")
  }

  var kind = kind_of(state, was)
  job = was.revived(now)
  kind.counts.move(:parked, :waiting)
  state.kinds.put(job.kind, kind)
  state.jobs.put(id, job)
  job
}

// Holds a kind or releases it. Doing either again changes nothing.
pub fn set_held(edit state: State, name: Str, is_held: Bool) -> Kind {
  claim succeeds == ((old state).kinds.row(name) is not none)
  claim if succeeds {
    state.kinds.row(name) == result and result.is_held == is_held
  }

  var kind = error.found(state.kinds.get(name))
  if kind.is_held == is_held { return kind }
  kind.is_held = is_held
  if is_held { kind.holds += 1 }
  state.kinds.put(name, kind)
  kind
}

fn kind_of(state: State, job: Job) -> Kind {
  state.kinds.get(job.kind) else panic("a kind is saved with its first job")
}
