// Scenes about a request that's sent again with its Idempotency-Key.
import server/scenarios { Reply, kill, move_clock, start, wait }
import ./clients {
  claim_job, client, client_with_key, hold, pause, release, report, show, show_kind, submit,
  submit_mail, with_server,
}

with scenarios

const mail_job = `{"kind":"mail","payload":1}`

test "a submission that's repeated with its key makes one job, even across a crash" {
  with_server(() => {
    shop = client_with_key("shop", "order-17")
    first = shop.post("/jobs", mail_job)
    expect first.status() == 201
    kill()
    start([])
    expect shop.post("/jobs", mail_job).text_at("id") == first.text_at("id")
  })
}

test "a submission's Idempotency-Key is remembered for a day" {
  with_server(() => {
    shop = client_with_key("shop", "order-17")
    first = shop.post("/jobs", mail_job)
    wait(24h - 1m, jumps: 10)
    expect shop.post("/jobs", mail_job).body == first.body
  })
}

test "a submission's Idempotency-Key is for one body from one producer, and excuses no bad query" {
  with_server(() => {
    shop = client_with_key("shop", "order-17")
    expect shop.post("/jobs?priority=90", mail_job).status() == 400
    first = shop.post("/jobs", mail_job)
    expect first.status() == 201
    expect shop.post("/jobs?priority=90", mail_job).status() == 400

    reused = shop.post("/jobs", `{"kind":"mail","payload":2}`)
    expect reused.status() == 409 and reused.text_at("error") == "key_reused"
    blogs = client_with_key("blog", "order-17").post("/jobs", mail_job)
    expect blogs.status() == 201 and blogs.text_at("id") != first.text_at("id")
    expect blogs.text_at("producer") == "blog"
  })
}

test "a hold that's repeated after a release gets its first reply, and holds nothing" {
  with_server(() => {
    id = submit("mail")
    olga = client_with_key("olga", "hold-1")
    first = olga.post("/kinds/mail/hold", "")
    _ = release("mail")
    again = olga.post("/kinds/mail/hold", "")
    expect again.body == first.body and again.json_at("held") == "true"
    expect show_kind("mail").json_at("held") == "false" and claim_job(["mail"]).text_at("id") == id
  })
}

fn claim_with_key(key: Str = "claim-1", worker: Str = "wes") -> Reply {
  client_with_key(worker, key).post("/claims", `{"kinds":["mail"],"lease_seconds":20}`)
}

fn is_refused(reply: Reply) -> Bool {
  reply.status() == 409 and reply.text_at("error") == "lease_ended"
}

test "a repeated claim gets the same lease while that lasts, and no job afterward" {
  with_server(() => {
    ids = [submit("mail"), submit("mail")]
    first = claim_with_key()
    kill()
    start([])
    move_clock(19s)
    expect claim_with_key().body == first.body

    move_clock(1s)
    expect is_refused(claim_with_key())
    wait(3s)
    expect show(ids[0]).text_at("state") == "waiting" and is_refused(claim_with_key())
    expect show(ids[1]).int_at("attempts") == 0
  })
}

test "a repeated claim doesn't hand out a trial that another worker now has" {
  with_server(() => {
    pause("mail")
    id = submit("mail")
    move_clock(30s)
    expect claim_with_key().json_at("lease.trial") == "true"
    wait(51s)
    trial = claim_job(["mail"], worker: each("wanda", "wes"))
    expect trial.text_at("id") == id and trial.json_at("lease.trial") == "true"
    expect is_refused(claim_with_key())
  })
}

test "a repeated claim doesn't hand out a job whose attempt has been reported" {
  with_server(() => {
    _ = submit("mail")
    _ = report(claim_with_key(), each("success", "temporary_failure", "permanent_failure"))
    expect is_refused(claim_with_key())
  })
}

test "a repeated claim that found no job still finds none" {
  with_server(() => {
    expect claim_with_key().status() == 204
    id = submit("mail")
    expect claim_with_key().status() == 204 and show(id).int_at("attempts") == 0
  })
}

test "a repeated claim gets its first reply, though its kind has since been held or released" {
  with_server(() => {
    mail = submit_mail(2)
    first = claim_with_key("claim-1")
    _ = hold("mail")
    expect first.text_at("id") == mail.id(1) and claim_with_key("claim-1").body == first.body
    expect claim_with_key("claim-2").status() == 204

    _ = release("mail")
    expect claim_with_key("claim-2").status() == 204
    expect claim_with_key("claim-3").text_at("id") == mail.id(2)
  })
}

test "two workers who choose the same Idempotency-Key get different jobs" {
  with_server(() => {
    ids = [submit("mail"), submit("mail")]
    expect claim_with_key().text_at("id") == ids[0]
    expect claim_with_key(worker: "wanda").text_at("id") == ids[1]
  })
}

// A repeat reads its lease back from the first reply, which also holds the payload.
test "a claim can be repeated whatever its payload" {
  with_server(() => {
    deepest = "[".repeat(10_000) + "]".repeat(10_000)
    payload = each(deepest, `"\ud800"`, `1e999`, `{"id":"other","lease":{"attempt":7}}`)
    _ = client("shop").post("/jobs", "\{\"kind\":\"mail\",\"payload\":{payload}}")
    first = claim_with_key()
    expect first.status() == 200 and claim_with_key().body == first.body
  })
}
