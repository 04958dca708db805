// The HTTP API.
import json { Json }
import server/http { Created, Reply, Request, Response }
import server/verbs { Verbs }
import ./access { Producer }
import ./job { Job, KindName, MaxAttempts, Priority }
import ./state { database }

pub fn add_routes(edit router: http.Router<Text>) { router.write("POST /jobs", submit) }

data NewJob is Json { kind: KindName, priority: Priority = 50, max_attempts: MaxAttempts = 5 }
data Submitted is Json { id: Text }

fn submit(producer: Producer, request: Request, new: NewJob) -> Response {
  database.write(request, producer.caller, (state, tx) => {
    id = tx.new_id()
    state.jobs.insert(id, Job {
      kind: new.kind,
      priority: new.priority,
      max_attempts: new.max_attempts,
      producer: tx.user_id,
      submitted_at: tx.now,
      status: :waiting(tx.now),
    })

    Created(Submitted { id }).respond()
  })
}
