// Scenes that compare whole replies, since workers and operators act on every field of them.
import server/scenarios { Reply, move_clock, wait }
import ./clients {
  claim_job, client, history, pause, report, revive, show, show_kind, submit, with_server,
}

with scenarios

// In `expected`, ID stands for the job's id, and a time is just its hour, minute and second. A
// scene begins at 09:00:00, and all of its requests together take less than a second.
fn expect_body(reply: Reply, id: Str, expected: Str) {
  pieces = reply.body.replace(id, "ID").split('"').map(piece => {
    if piece.strip_prefix("2027-03-01T") is some(time) { time.first_bytes(8) } else { piece }
  })

  expect pieces.join("\"") == expected.replace("\n", "")
}

test "a job that's sent with no options is shown in full at each stage" {
  with_server(() => {
    submitted = client("shop").post("/jobs", `{"kind":"mail","payload":[1]}`)
    id = submitted.text_at("id")
    terms = `{"id":"ID","kind":"mail","priority":50,"producer":"shop","submitted_at":"09:00:00"`
    expect_body(submitted, id, """
      {terms},"state":"waiting","max_attempts":5,"attempts":0,"attempts_left":5,
      "ready_at":"09:00:00"}
      """)

    move_clock(2s)
    first = client("wes").post("/claims", `{"kinds":["mail"]}`)
    expect show(id).body == first.body
    expect_body(first, id, """
      {terms},"state":"running","max_attempts":5,"attempts":1,"attempts_left":5,
      "lease":\{"attempt":1,"worker":"wes","started_at":"09:00:02","ends_at":"09:05:02",
      "trial":false},"payload":[1]}
      """)

    move_clock(3s)
    expect_body(report(first, "temporary_failure"), id, """
      {terms},"state":"waiting","max_attempts":5,"attempts":1,"attempts_left":4,
      "ready_at":"09:00:15"}
      """)

    move_clock(10s)
    expect_body(report(claim_job(["mail"]), "permanent_failure"), id, """
      {terms},"state":"parked","max_attempts":5,"attempts":2,"attempts_left":3,
      "parked_for":"permanent_failure"}
      """)

    move_clock(5s)
    expect_body(revive(id), id, """
      {terms},"state":"waiting","max_attempts":5,"attempts":2,"attempts_left":5,
      "ready_at":"09:00:20"}
      """)

    done = terms + `,"state":"done","max_attempts":5,"attempts":3,"attempts_left":5}`
    expect_body(report(claim_job(["mail"]), "success"), id, done)
    expect_body(client("olga").get("/jobs?state=done"), id, "\{\"items\":[{done}]}")
  })
}

test "a history tells a charged attempt, an excused one and a trial apart, with their times" {
  with_server(() => {
    id = submit("mail")
    charged = claim_job(["mail"], worker: "wanda")
    move_clock(2s)
    _ = report(charged, "temporary_failure", "wanda", "relay is down")

    move_clock(10s)
    overlapping = claim_job(["mail"])
    for _ in 0..9 {
      _ = submit("mail", max_attempts: 1)
      _ = report(claim_job(["mail"]), "temporary_failure")
    }

    move_clock(3s)
    _ = report(overlapping, "temporary_failure")
    move_clock(30s)
    _ = claim_job(["mail"], lease_seconds: 5)
    wait(40s)
    trial = claim_job(["mail"])
    move_clock(4s)
    _ = report(trial, "success")

    expect_body(history(id), id, """
      \{"items":[
      \{"attempt":1,"worker":"wanda","started_at":"09:00:00","ended_at":"09:00:02",
      "outcome":"temporary_failure","message":"relay is down","trial":false,"excused":false},
      \{"attempt":2,"worker":"wes","started_at":"09:00:12","ended_at":"09:00:15",
      "outcome":"temporary_failure","trial":false,"excused":true},
      \{"attempt":3,"worker":"wes","started_at":"09:00:45","ended_at":"09:00:50",
      "outcome":"lease_expired","trial":true,"excused":true},
      \{"attempt":4,"worker":"wes","started_at":"09:01:25","ended_at":"09:01:29",
      "outcome":"success","trial":true,"excused":true}
      ]}
      """)
  })
}

test "a kind is shown in full while it's paused, on trial, reopened and paused again" {
  with_server(() => {
    pause("mail")
    id = submit("mail")
    expect_body(show_kind("mail"), id, """
      \{"name":"mail","submitted":11,"counts":\{"waiting":1,"running":0,"done":0,"parked":10},
      "pauses":1,"paused":true,"held":false,"next_trial_at":"09:00:30"}
      """)

    move_clock(30s)
    trial = claim_job(["mail"])
    expect_body(show_kind("mail"), id, """
      \{"name":"mail","submitted":11,"counts":\{"waiting":0,"running":1,"done":0,"parked":10},
      "pauses":1,"paused":true,"held":false,"trial_job":"ID"}
      """)

    _ = report(trial, "success")
    expect_body(show_kind("mail"), id, """
      \{"name":"mail","submitted":11,"counts":\{"waiting":0,"running":0,"done":1,"parked":10},
      "pauses":1,"paused":false,"held":false}
      """)

    pause("mail")
    expect_body(client("olga").get("/kinds"), id, """
      \{"items":[
      \{"name":"mail","submitted":21,"counts":\{"waiting":0,"running":0,"done":1,"parked":20},
      "pauses":2,"paused":true,"held":false,"next_trial_at":"09:01:00"}
      ]}
      """)
  })
}
