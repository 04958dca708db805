// Scenes about what a producer may submit.
import server/scenarios
import ./clients { claim_job, client, with_server }

with scenarios

test "a submission that's out of range is refused" {
  with_server(() => {
    for fields in [
      `"kind":""`,
      `"kind":"a/b"`,
      `"kind":".."`,
      `"kind":"1st"`,
      "\"kind\":\"{"k".repeat(101)}\"",
      `"kind":"mail","priority":-1`,
      `"kind":"mail","priority":101`,
      `"kind":"mail","max_attempts":0`,
      `"kind":"mail","max_attempts":101`,
    ] {
      expect client("shop").post("/jobs", "\{\"payload\":1,{fields}}").status() == 400
    }
  })
}

test "a job's payload comes back with its numbers and escapes as they were sent" {
  with_server(() => {
    payload = each(`null`, `"é\n"`, `{"to":"ann","n":12345678901234567890.10,"tags":[]}`)
    id = client("shop").post("/jobs", "\{\"kind\":\"mail\",\"payload\":{payload}}").text_at("id")
    job = client("shop").get("/jobs/{id}")
    expect job.body.contains("\"payload\":{payload}")
    expect job.text_at("state") == "waiting" and job.int_at("priority") == 50
  })
}

fn nested(depth: Size) -> Text { "[".repeat(depth) + "]".repeat(depth) }
fn job_with(payload: Str) -> Text { "\{\"kind\":\"mail\",\"payload\": {payload} }" }

// A payload that was saved but couldn't be sent would stay at the front of its line for good.
test "an odd payload is either refused or can be claimed" {
  with_server(() => {
    for payload in [nested(10_001), `{"a":1,"a":2}`] {
      expect client("shop").post("/jobs", job_with(payload)).status() == 400
    }

    for payload in [nested(10_000), `"\ud800"`, `1e999`, `"\u0000"`] {
      expect client("shop").post("/jobs", job_with(payload)).status() == 201
      expect claim_job(["mail"]).body.contains("\"payload\":{payload}")
    }

    expect client("shop").post("/jobs", job_with(`[ 1 , " 2 " ]`)).status() == 201
    expect claim_job(["mail"]).body.contains(`"payload":[1," 2 "]`)
  })
}
