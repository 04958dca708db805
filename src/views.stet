// The JSON that the API sends. A field that doesn't apply is left out.
import json { Json, RawJson }
import ./job { Job, Stage }

pub data JobView is Json {
  id: Text,
  kind: Text,
  priority: Int,
  producer: Text,
  submitted_at: Moment,
  state: Stage,
  max_attempts: Int,
  ready_at: Moment? = none,
  payload: RawJson? = none,
}

pub fn of_job(id: Str, job: Job) -> JobView {
  var view = JobView {
    id,
    kind: job.kind,
    priority: job.priority,
    producer: job.producer,
    submitted_at: job.submitted_at,
    state: job.stage(),
    max_attempts: job.max_attempts,
  }

  match job.status {
    :waiting(ready_at) => view.ready_at = ready_at
  }

  view
}
