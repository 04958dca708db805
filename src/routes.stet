// The HTTP API.
import error
import server/http { Created, Reply, Request, Response }
import server/verbs { Verbs }
import ./access { Producer, Reader }
import ./queue { NewJob }
import ./state { database }
import ./views { JobView }

pub fn add_routes(edit router: http.Router<Text>) {
  router.write("POST /jobs", submit)
  router.read("GET /jobs/:id", show_job)
}

fn submit(producer: Producer, request: Request, new: NewJob) -> Response {
  database.write(request, producer.caller, (state, tx) => {
    id = tx.new_id()
    job = queue.submit(edit state, id, new, tx.user_id, tx.now)
    Created(views.of_job(id, job)).respond()
  })
}

fn show_job(reader: Reader, request: Request, id: Str) -> JobView {
  database.read(request, state => {
    job = error.found(state.jobs.get(id))
    if not reader.may_see(job) { fail error.not_found() }
    JobView { ..views.of_job(id, job), payload: queue.payload_of(state, id) }
  })
}
