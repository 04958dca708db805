// The HTTP API. A handler's first parameter says who may call it, and the others say all that its
// route takes.
import error
import json { Json, RawJson }
import settings
import server/http { Created, Reply, Request, Response }
import server/rules
import server/saved_state { Tx }
import ./access { Operator, Producer, Reader, Worker }
import ./batches { Filter }
import ./job { KindName, Outcome, Stage }
import ./picking
import ./queue { NewJob, Report, ServerStart }
import ./state { State, database }
import ./strict { NoFields }
import ./views { AttemptView, JobView, KindView, Page, Totals }

pub fn add_routes(edit router: http.Router<Text>) {
  strict.write(edit router, "POST /jobs", submit)
  strict.read(edit router, "GET /jobs/:id", show_job)
  strict.write(edit router, "POST /claims", claim_job)
  strict.write(edit router, "PUT /jobs/:id/attempts/:attempt", report)
  strict.read(edit router, "GET /jobs/:id/attempts", list_attempts)
  strict.write(edit router, "POST /jobs/:id/park", park)
  strict.write(edit router, "POST /jobs/:id/revive", revive)
  strict.read(edit router, "GET /jobs", list_jobs)
  strict.read(edit router, "GET /kinds", list_kinds)
  strict.read(edit router, "GET /kinds/:name", show_kind)
  strict.write(edit router, "POST /kinds/:name/hold", hold)
  strict.write(edit router, "POST /kinds/:name/release", release)
  strict.read(edit router, "GET /totals", show_totals)

  // A full batch takes about 150 ms, which is too near the usual limit for a slower machine.
  router.with(http.Options { cpu: 1s }, group => {
    strict.write(edit group, "POST /kinds/:name/park", park_many)
    strict.write(edit group, "POST /kinds/:name/revive", revive_many)
  })
}

fn submit(producer: Producer, request: Request, new: NewJob) -> Response {
  database.write(request, producer.caller, (state, tx) => take_submission(edit state, edit tx, new))
}

fn take_submission(edit state: State, edit tx: Tx, new: NewJob) -> Response {
  claim if succeeds { result.status is 200 | 201 }
  claim if succeeds and result.status == 200 { identical(state, old state) }
  claim if succeeds and new.unique_key is none { result.status == 201 }

  // No chore is swallowed: a job that has yet to start will do it.
  claim if succeeds {
    any id: Text {
      state.jobs.row(id) is some(job)
        and job.status is :waiting(_)
        and job.kind == new.kind
        and job.unique_key == new.unique_key
    }
  }

  if queue.already_waiting(state, new, tx.user_id) is some((id, job)) {
    return http.json_of(200, views.of_job(id, job))
  }

  id = tx.new_id()  // This saves the store's counter, so a match mustn't take one.
  job = queue.submit(edit state, id, new, tx.user_id, tx.now)
  Created(views.of_job(id, job)).respond()
}

fn show_job(reader: Reader, request: Request, id: Str) -> JobView {
  database.read(request, state => job_for(state, reader, id))
}

pub fn job_for(state: State, reader: Reader, id: Str) -> JobView {
  job = state.jobs.get(id) else fail error.not_found()
  if not access.may_see(reader, job) { fail error.not_found() }
  JobView { ..views.of_job(id, job), payload: queue.payload_of(state, id) }
}

type KindNames = List<KindName> where 1 <= it.size <= 100
type LeaseSeconds = Int where 1 <= it <= 86_400
data Wanted is Json { kinds: KindNames, lease_seconds: LeaseSeconds = 300 }

fn claim_job(worker: Worker, request: Request, wanted: Wanted) -> Response {
  response = database.write(request, worker.caller, (state, tx) => {
    id = picking.next_job(state, wanted.kinds, tx.now) else return http.empty(204)
    lease_time = Duration.from_seconds(wanted.lease_seconds)
    server = settings.Given<ServerStart>.get()
    job = queue.start(edit state, id, tx.user_id, tx.now, lease_time, server)
    http.json_of(200, JobView { ..views.of_job(id, job), payload: queue.payload_of(state, id) })
  })

  if response.is_repeat and response.status == 200 { check_still_leased(request, response) }
  response
}

// A claim's reply is remembered for a day, and by then its job may be with another worker.
fn check_still_leased(request: Request, first_reply: Response) {
  job = json.parse(first_reply.bytes() else panic("a claim's reply has no secret"))
  (id, attempt) = (job.at("id").text(), job.at("lease").at("attempt").int())
  now = Clock.now()
  if not database.read(request, state => queue.is_leased(state, id, attempt, now)) {
    fail error.conflict("That claim's lease has ended. Use a new key.", code: "lease_ended")
  }
}

type Reportable = Outcome
  where it is :success | :temporary_failure | :permanent_failure,
    "must be success, temporary_failure or permanent_failure"

// The message is raw because the library refuses a Text that has half of a surrogate pair, and a
// worker may cut its message inside an emoji.
data Ending is Json { outcome: Reportable, message: RawJson? }

// Each lone half becomes U+FFFD.
fn Ending.message_text(self) -> Text? {
  raw = try @message
  error.check_field("message", json.try_decode<Text?>(raw.text()), "must be a string")
}

fn report(worker: Worker, request: Request, id: Str, attempt: Int, ending: Ending) -> Response {
  message = ending.message_text()

  // A report is safe to repeat as it is, and a saved reply could be too much for a full disk.
  caller = rules.caller(worker.caller).ignore_idempotency_key()
  database.write(request, caller, (state, tx) => {
    tx.allow_when_full()  // The work has been done, and would be done again if this were refused.
    sent = Report { worker: tx.user_id, attempt, outcome: ending.outcome, message }
    http.json_of(200, views.of_job(id, queue.report(edit state, id, sent, tx.now)))
  })
}

fn park(operator: Operator, request: Request, id: Str, _: NoFields) -> Response {
  database.write(request, operator.caller, (state, tx) => {
    http.json_of(200, views.of_job(id, queue.park(edit state, id, tx.now)))
  })
}

fn revive(operator: Operator, request: Request, id: Str, _: NoFields) -> Response {
  database.write(request, operator.caller, (state, tx) => {
    http.json_of(200, views.of_job(id, queue.revive(edit state, id, tx.now)))
  })
}

type PageSize = Int where 1 <= it <= 500
data Paging is http.Query { cursor: Text = "", limit: PageSize = 100 }

data JobFilter { state: Stage, kind: KindName? }

// An empty kind is refused, since a script's unset variable would otherwise list every kind.
JobFilter is http.Query { null_is_none = false }

fn list_jobs(_: Operator, request: Request, filter: JobFilter, paging: Paging) -> Page<JobView> {
  database.read(request, state => {
    in_stage = state.jobs.all_by(it => it.by_stage).under(filter.state.name)
    wanted = if filter.kind is some(kind) {
      in_stage.from((filter.state.name, kind)).through((filter.state.name, kind))
    } else {
      in_stage
    }

    page = wanted.page(paging.cursor, paging.limit, (id, job) => some(views.of_job(id, job)))
    Page { items: page.items, next: page.next }
  })
}

fn list_attempts(_: Operator, request: Request, id: Str, paging: Paging) -> Page<AttemptView> {
  database.read(request, state => {
    if not state.jobs.has(id) { fail error.not_found() }
    page = state.history.all()
      .under(id)
      .page(paging.cursor, paging.limit, ((_, number), attempt) => {
        some(views.of_attempt(number, attempt))
      })

    Page { items: page.items, next: page.next }
  })
}

fn list_kinds(_: Operator, request: Request, paging: Paging) -> Page<KindView> {
  database.read(request, state => {
    kinds = state.kinds.all()
    page = kinds.page(paging.cursor, paging.limit, (name, kind) => some(views.of_kind(name, kind)))
    Page { items: page.items, next: page.next }
  })
}

fn show_kind(_: Operator, request: Request, name: Str) -> KindView {
  database.read(request, state => views.of_kind(name, error.found(state.kinds.get(name))))
}

fn hold(operator: Operator, request: Request, name: Str, _: NoFields) -> Response {
  database.write(request, operator.caller, (state, _) => {
    http.json_of(200, views.of_kind(name, queue.set_held(edit state, name, true)))
  })
}

fn release(operator: Operator, request: Request, name: Str, _: NoFields) -> Response {
  database.write(request, operator.caller, (state, _) => {
    http.json_of(200, views.of_kind(name, queue.set_held(edit state, name, false)))
  })
}

fn park_many(operator: Operator, request: Request, name: Str, filter: Filter) -> Response {
  if filter.parked_for is not none { fail error.bad_request("parked_for is only for reviving") }
  database.write(request, operator.caller, (state, tx) => {
    http.json_of(200, batches.apply(edit state, :park, name, filter, tx.now))
  })
}

fn revive_many(operator: Operator, request: Request, name: Str, filter: Filter) -> Response {
  database.write(request, operator.caller, (state, tx) => {
    http.json_of(200, batches.apply(edit state, :revive, name, filter, tx.now))
  })
}

fn show_totals(_: Operator, request: Request) -> Totals {
  database.read(request, state => views.totals_of(state.kinds.all().values()))
}
