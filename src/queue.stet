// What producers, workers and operators do to the stored queue. Each function is a part of one
// change.
import json { Json, RawJson }
import ./job { Job, KindName, MaxAttempts, Priority }
import ./state { State }

pub data NewJob is Json {
  kind: KindName,
  payload: RawJson,
  priority: Priority = 50,
  max_attempts: MaxAttempts = 5,
}

pub fn submit(edit state: State, id: Str, new: NewJob, producer: Str, now: Moment) -> Job {
  job = Job {
    kind: new.kind,
    priority: new.priority,
    max_attempts: new.max_attempts,
    producer,
    submitted_at: now,
    status: :waiting(now),
  }

  state.jobs.insert(id, job)
  state.payloads.insert(id, new.payload.text())
  job
}

pub fn payload_of(state: State, id: Str) -> RawJson {
  text = state.payloads.get(id) else panic("every job is saved with a payload")
  RawJson.read_json(text) else panic("a payload was JSON when it was saved")
}
