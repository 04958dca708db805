// The JSON that the API sends. A field that doesn't apply is left out.
import json { Json, RawJson }
import ./job { Attempt, Job, Outcome, ParkedFor, Stage }
import ./kind { Counts, Kind }

pub data JobView is Json {
  id: Text,
  kind: Text,
  unique_key: Text? = none,
  priority: Int,
  producer: Text,
  submitted_at: Moment,
  state: Stage,
  max_attempts: Int,
  attempts: Int,
  attempts_left: Int,
  ready_at: Moment? = none,
  lease: LeaseView? = none,
  parked_for: ParkedFor? = none,
  payload: RawJson? = none,
}

pub data LeaseView { attempt: Int, worker: Text, started_at: Moment, ends_at: Moment, trial: Bool }

pub fn of_job(id: Str, job: Job) -> JobView {
  var view = JobView {
    id,
    kind: job.kind,
    unique_key: job.unique_key,
    priority: job.priority,
    producer: job.producer,
    submitted_at: job.submitted_at,
    state: job.stage(),
    max_attempts: job.max_attempts,
    attempts: job.attempts,
    attempts_left: job.attempts_left,
  }

  match job.status {
    :waiting(ready_at) => view.ready_at = ready_at
    :running(lease) => view.lease = LeaseView {
      attempt: job.attempts,
      worker: lease.worker,
      started_at: lease.started_at,
      ends_at: lease.ends_at,
      trial: job.is_trial(),
    }
    :done => {}
    :parked(reason) => view.parked_for = reason
  }

  view
}

pub data AttemptView is Json {
  attempt: Int,
  worker: Text,
  started_at: Moment,
  ended_at: Moment,
  outcome: Outcome,
  message: Text?,
  trial: Bool,
  excused: Bool,
}

pub fn of_attempt(number: Int, attempt: Attempt) -> AttemptView {
  AttemptView {
    attempt: number,
    worker: attempt.lease.worker,
    started_at: attempt.lease.started_at,
    ended_at: attempt.ended_at,
    outcome: attempt.outcome,
    message: attempt.message,
    trial: attempt.lease.permit == :trial,
    excused: attempt.is_excused,
  }
}

pub data KindView is Json {
  name: Text,
  submitted: Int,
  counts: Counts,
  pauses: Int,
  paused: Bool = true,
  held: Bool,
  next_trial_at: Moment? = none,
  trial_job: Text? = none,
}

pub fn of_kind(name: Str, kind: Kind) -> KindView {
  var view = KindView {
    name,
    submitted: kind.submitted,
    counts: kind.counts,
    pauses: kind.circuit.pauses,
    held: kind.is_held,
  }

  match kind.circuit.mode {
    :active(_) => view.paused = false
    :paused(trial_at) => view.next_trial_at = trial_at
    :on_trial(job_id) => view.trial_job = job_id
  }

  view
}

pub data Totals is Json { submitted: Int = 0, counts: Counts = Counts {} }

pub fn totals_of(kinds: [Kind]) -> Totals {
  claim result.submitted == kinds.sum(kind => kind.submitted)
  claim result.counts.waiting == kinds.sum(kind => kind.counts.waiting)
  claim result.counts.running == kinds.sum(kind => kind.counts.running)
  claim result.counts.done == kinds.sum(kind => kind.counts.done)
  claim result.counts.parked == kinds.sum(kind => kind.counts.parked)

  var totals = Totals {}
  for kind in kinds {
    totals.submitted += kind.submitted
    for stage in Stage.all { totals.counts.add(stage, kind.counts.at(stage)) }
  }

  totals
}

// `next` is the cursor for the following page, if there is one.
pub data Page<T> { items: List<T>, next: Text? }

pub Page<T: Json> is Json
