// These tests run the real server on a simulated network, disk and clock.
import tasks
import server/scenarios { anonymous, kill, start, wait }
import ./clients { claim_job, client, client_with_key, show_kind, submit, totals, with_server }

with scenarios

const mail_job = `{"kind":"mail","payload":1}`

test "a submission that's repeated with its key makes one job, even across a crash" {
  with_server(() => {
    shop = client_with_key("shop", "order-17")
    first = shop.post("/jobs", mail_job)
    expect first.status() == 201
    kill()
    start([])
    expect shop.post("/jobs", mail_job).text_at("id") == first.text_at("id")
  })
}

test "a submission's key is remembered for a day" {
  with_server(() => {
    shop = client_with_key("shop", "order-17")
    first = shop.post("/jobs", mail_job)
    wait(24h - 1m, jumps: 10)
    expect shop.post("/jobs", mail_job).body == first.body
  })
}

test "only a producer may submit" {
  with_server(() => {
    expect anonymous().post("/jobs", mail_job).status() == 401
    expect client("stranger").post("/jobs", mail_job).status() == 401
    expect client("wes").post("/jobs", mail_job).status() == 403
    expect client("olga").post("/jobs", mail_job).status() == 403
  })
}

test "a submission that's out of range is refused" {
  with_server(() => {
    for fields in [
      `"kind":""`,
      `"kind":"a/b"`,
      `"kind":".."`,
      `"kind":"1st"`,
      "\"kind\":\"{"k".repeat(101)}\"",
      `"kind":"mail","priority":-1`,
      `"kind":"mail","priority":101`,
      `"kind":"mail","max_attempts":0`,
      `"kind":"mail","max_attempts":101`,
    ] {
      expect client("shop").post("/jobs", "\{\"payload\":1,{fields}}").status() == 400
    }
  })
}

test "a job's payload comes back with its numbers and escapes as they were sent" {
  with_server(() => {
    payload = each(`null`, `"é\n"`, `{"to":"ann","n":12345678901234567890.10,"tags":[]}`)
    id = client("shop").post("/jobs", "\{\"kind\":\"mail\",\"payload\":{payload}}").text_at("id")
    job = client("shop").get("/jobs/{id}")
    expect job.body.contains("\"payload\":{payload}")
    expect job.text_at("state") == "waiting" and job.int_at("priority") == 50
  })
}

test "a job is shown only to its producer and to operators" {
  with_server(() => {
    id = submit("mail")
    expect client("shop").get("/jobs/{id}").status() == 200
    expect client("olga").get("/jobs/{id}").status() == 200
    expect client("blog").get("/jobs/{id}").status() == 404
    expect client("wes").get("/jobs/{id}").status() == 403
    expect client("olga").get("/jobs/nothing").status() == 404
  })
}

test "operators see the counts of each kind, and their totals" {
  with_server(() => {
    for kind in ["mail", "thumbnail", "mail"] { _ = submit(kind) }
    olga = client("olga")
    expect totals().body == `{"submitted":3,"counts":{"waiting":3,"running":0,"done":0,"parked":0}}`
    expect show_kind("mail").int_at("counts.waiting") == 2
    expect show_kind("video").status() == 404

    first = olga.get("/kinds?limit=1")
    expect first.int_at("items.size") == 1 and first.text_at("items.0.name") == "mail"
    expect olga.get("/kinds?cursor={first.text_at("next")}").text_at("items.0.name") == "thumbnail"
    for path in ["/totals", "/kinds", "/kinds/mail"] {
      expect client("shop").get(path).status() == 403 and client("wes").get(path).status() == 403
    }
  })
}

test "jobs go out by priority and then by age, across the kinds that a worker asks for" {
  with_server(() => {
    low = submit("mail", 0)
    older = submit("thumbnail", 50)
    newer = submit("mail", 50)
    _ = submit("mail.bulk", 100)
    high = submit("mail", 100)
    for id in [high, older, newer, low] {
      job = claim_job(["mail", "video", "thumbnail"])
      expect job.text_at("id") == id and job.text_at("payload") == "chore"
      expect job.text_at("state") == "running" and job.int_at("lease.attempt") == 1
    }

    expect claim_job(["mail", "video", "thumbnail"]).status() == 204
    expect totals().json_at("counts") == `{"waiting":1,"running":4,"done":0,"parked":0}`
  })
}

test "only a worker may claim, and has to name a kind and a sensible lease" {
  with_server(() => {
    _ = submit("mail")
    expect claim_job(["mail"], worker: "shop").status() == 403
    expect claim_job(["mail"], worker: "olga").status() == 403
    expect claim_job([]).status() == 400
    expect claim_job(List.filled(101, "video")).status() == 400
    expect claim_job(["mail"], 0).status() == 400 and claim_job(["mail"], 86_401).status() == 400
    expect claim_job(["mail"], 86_400).status() == 200
  })
}

test "when three workers want two jobs, each job goes to one of them" {
  with_server(() => {
    ids = [submit("mail"), submit("mail")]
    replies = simulate(only: [], () => tasks.map_index(3, _ => claim_job(["mail"])))
    expect replies.count(reply => reply.status() == 204) == 1
    for id in ids { expect replies.count(reply => reply.contains(id)) == 1 }
  })
}

fn nested(depth: Size) -> Text { "[".repeat(depth) + "]".repeat(depth) }
fn job_with(payload: Str) -> Text { "\{\"kind\":\"mail\",\"payload\": {payload} }" }

// A payload that was saved but couldn't be sent would stay at the front of its line for good.
test "an odd payload is either refused or can be claimed" {
  with_server(() => {
    for payload in [nested(10_001), `{"a":1,"a":2}`] {
      expect client("shop").post("/jobs", job_with(payload)).status() == 400
    }

    for payload in [nested(10_000), `"\ud800"`, `1e999`, `"\u0000"`] {
      expect client("shop").post("/jobs", job_with(payload)).status() == 201
      expect claim_job(["mail"]).body.contains("\"payload\":{payload}")
    }

    expect client("shop").post("/jobs", job_with(`[ 1 , " 2 " ]`)).status() == 201
    expect claim_job(["mail"]).body.contains(`"payload":[1," 2 "]`)
  })
}
