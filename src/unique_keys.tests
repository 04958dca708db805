// Scenes about submissions that have a `unique_key`.
import tasks
import server/scenarios { Reply, kill, move_clock, start, wait }
import ./clients {
  claim_job, client, client_with_key, history, hold, park, pause, report, revive, show, show_kind,
  submit, submit_keyed, time_at, with_server,
}

with scenarios

// Submits a job of kind "mail" that has these other fields.
fn submit_with(fields: Str) -> Reply {
  client("shop").post("/jobs", "\{\"kind\":\"mail\",{fields}}")
}

fn submit_with_json_key(key: Str) -> Reply { submit_with("\"payload\":1,\"unique_key\":{key}") }

fn id_of_new(reply: Reply) -> Text {
  expect reply.status() == 201
  reply.text_at("id")
}

fn id_of_match(reply: Reply) -> Text {
  expect reply.status() == 200
  reply.text_at("id")
}

test "a unique key is a string of 1 to 200 bytes, or null for none" {
  with_server(() => {
    for key in ["", "k".repeat(201), "é".repeat(101)] { expect submit_keyed(key).status() == 400 }
    for key in [`7`, `true`, `["a"]`, `{}`, `"\ud800"`] {
      expect submit_with_json_key(key).status() == 400
    }

    for key in ["k", "k".repeat(200), "é".repeat(100)] {
      submitted = submit_keyed(key)
      expect submitted.status() == 201 and submitted.text_at("unique_key") == key
    }

    for _ in 0..2 {
      submitted = submit_with_json_key("null")
      expect submitted.status() == 201 and not submitted.contains("unique_key")
    }
  })
}

test "a job has its unique key wherever it's shown, even after a restart" {
  with_server(() => {
    id = submit_keyed().text_at("id")
    kill()
    start([])
    claimed = claim_job(["mail"])
    for reply in [
      claimed,
      client("shop").get("/jobs/{id}"),
      report(claimed, "temporary_failure"),
      park(id),
      revive(id),
      report(claim_job(["mail"]), "success"),
      show(id),
    ] {
      expect reply.text_at("unique_key") == "a"
    }

    expect client("olga").get("/jobs?state=done").text_at("items.0.unique_key") == "a"
  })
}

test "a submission gets the job that's waiting with its key, and leaves that as it was" {
  with_server(() => {
    first = submit_with(`"payload":1,"priority":10,"unique_key":"a"`)
    expect first.status() == 201 and first.text_at("unique_key") == "a"
    move_clock(1s)
    second = submit_with(`"payload":2,"priority":90,"max_attempts":1,"unique_key":"a"`)
    expect second.status() == 200 and second.body == first.body
    expect second.int_at("priority") == 10 and second.int_at("max_attempts") == 5

    kill()
    start([])
    expect id_of_match(submit_keyed()) == first.text_at("id")
    expect show_kind("mail").int_at("submitted") == 1
    claimed = claim_job(["mail"])
    expect claimed.text_at("id") == first.text_at("id") and claimed.int_at("payload") == 1
    expect claimed.text_at("unique_key") == "a" and claim_job(["mail"]).status() == 204
  })
}

test "a job of another kind, with another key or with none is no match" {
  with_server(() => {
    expect submit_keyed().status() == 201 and submit_keyed(kind: "sms").status() == 201
    expect submit_keyed("A").status() == 201
    for _ in 0..2 {
      plain = submit_with(`"payload":1`)
      expect plain.status() == 201 and not plain.contains("unique_key")
    }
  })
}

test "unique keys are compared byte for byte, once their JSON has been read" {
  with_server(() => {
    keys = [`"ab"`, `"a "`, `"a\u0000"`, `"a\u0000b"`, `"a"`, `" "`, `"\u00e9"`, `"e\u0301"`]
    ids = keys.map(key => id_of_new(submit_with_json_key(key)))
    expect keys.map(key => id_of_match(submit_with_json_key(key))) == ids
    expect id_of_match(submit_with_json_key(`"\u0061b"`)) == ids[0]
  })
}

test "each producer's submission matches only its own job" {
  with_server(() => {
    ids = ["shop", "blog"].map(name => id_of_new(submit_keyed(producer: name)))
    expect ["shop", "blog"].map(name => id_of_match(submit_keyed(producer: name))) == ids
  })
}

test "a running job is no match for a unique key, but it's the earliest again once it waits for a retry" {
  with_server(() => {
    first = id_of_new(submit_keyed())
    claimed = claim_job(["mail"])
    second = id_of_new(submit_keyed())
    _ = report(claimed, "temporary_failure")
    move_clock(1s)
    matched = submit_keyed()
    expect id_of_match(matched) == first and matched.int_at("attempts_left") == 4
    failed_at = time_at(history(first), "items.0.ended_at")
    expect time_at(matched, "ready_at") == failed_at + 10s
    expect claim_job(["mail"]).text_at("id") == second
  })
}

test "a done or parked job is no match for a unique key, but a revived one is" {
  with_server(() => {
    _ = id_of_new(submit_keyed())
    _ = report(claim_job(["mail"]), "success")
    second = id_of_new(submit_keyed())
    _ = park(second)
    _ = id_of_new(submit_keyed())
    expect revive(second).status() == 200 and id_of_match(submit_keyed()) == second
    expect show_kind("mail").json_at("counts") == `{"waiting":2,"running":0,"done":1,"parked":0}`
  })
}

test "a trial's job is a match again once its lease has been taken back" {
  with_server(() => {
    pause("mail")
    first = id_of_new(submit_keyed())
    expect id_of_match(submit_keyed()) == first
    move_clock(30s)
    expect claim_job(["mail"], lease_seconds: 5).json_at("lease.trial") == "true"
    _ = id_of_new(submit_keyed())
    wait(7s)
    expect id_of_match(submit_keyed()) == first
  })
}

test "fifty submissions at once with one unique key make one job, in a held kind" {
  with_server(() => {
    plain = submit("mail")
    _ = hold("mail")
    replies = tasks.map_index(50, _ => submit_keyed())
    expect replies.map(reply => reply.status()).sorted() == List.filled(49, 200) + [201]
    expect replies.all(reply => reply.body == replies[0].body) and replies[0].text_at("id") != plain
    expect show_kind("mail").int_at("submitted") == 2
  })
}

test "a match that's sent again with its Idempotency-Key gets its first reply" {
  with_server(() => {
    id = id_of_new(submit_keyed())
    shop = client_with_key("shop", "edit-2")
    body = `{"kind":"mail","payload":2,"unique_key":"a"}`
    first = shop.post("/jobs", body)
    expect id_of_match(first) == id and claim_job(["mail"]).text_at("id") == id
    if each(false, true) {
      kill()
      start([])
    }

    repeat = shop.post("/jobs", body)
    expect repeat.status() == 200 and repeat.body == first.body
    expect show_kind("mail").int_at("submitted") == 1
  })
}

test "a submission that would match still has to be valid" {
  with_server(() => {
    _ = id_of_new(submit_keyed())
    for fields in [`"payload":1,"priority":101`, `"payload":{"a":1,"a":2}`, `"priority":1`] {
      expect submit_with(fields + `,"unique_key":"a"`).status() == 400
    }
  })
}
