// Each of these runs many times, with a different crash, power failure or disk fault in `simulate`.
import json
import tasks
import server/scenarios { checkpoint, kill, main_host, move_clock, set_disk_fault, start, wait }
import ./clients {
  claim_job, client, client_with_key, history, hold, is_paused, park, park_many, pause, report,
  report_from, revive_many, show, show_kind, submit, submit_keyed, submit_mail, time_at, totals,
  with_server,
}

with scenarios

test "whatever fails, a submission that's retried is counted once" {
  with_server(() => {
    shop = client_with_key("shop", "order-17")
    body = `{"kind":"mail","payload":1}`
    _ = simulate(() => shop.post("/jobs", body))
    expect shop.post("/jobs", body).status() == 201
    expect totals().body == `{"submitted":1,"counts":{"waiting":1,"running":0,"done":0,"parked":0}}`
  })
}

// A 200 mustn't rest on a job that the other submission made, but never saved.
test "whatever fails, two submissions with one key leave one job, if either is accepted" {
  with_server(() => {
    replies = simulate(() => tasks.map_index(2, _ => submit_keyed()))
    last = submit_keyed()
    for reply in replies.filter(reply => reply.end is :status(200 | 201)) {
      expect last.status() == 200 and last.body == reply.body
    }

    expect totals().body == `{"submitted":1,"counts":{"waiting":1,"running":0,"done":0,"parked":0}}`
  })
}

test "whatever fails, a report that's retried uses up one attempt" {
  with_server(() => {
    id = submit("mail")
    claimed = claim_job(["mail"], lease_seconds: 86_400)
    _ = simulate(() => report(claimed, "temporary_failure"))
    expect report(claimed, "temporary_failure").int_at("attempts_left") == 4
    expect history(id).int_at("items.size") == 1
  })
}

test "whatever fails, a lease that runs out is ended once" {
  with_server(() => {
    id = submit("mail")
    claimed = claim_job(["mail"], lease_seconds: 1)
    since = checkpoint()
    simulate(() => wait(2s))
    wait(2m)

    // Unless a fault made it late, it's excused only if one stopped the server, and the lease was
    // over when it came back.
    is_late = time_at(history(id), "items.0.ended_at") >= time_at(claimed, "lease.ends_at") + 30s
    is_excused = history(id).json_at("items.0.excused") == "true"
    expect if is_late { is_excused } else { not is_excused or since.output().contains("ready") }
    expect show(id).int_at("attempts_left") == if is_excused { 5 } else { 4 }
    expect history(id).int_at("items.size") == 1
  })
}

test "whatever fails at the start, a lease that ran out in downtime is excused" {
  with_server(() => {
    id = submit("mail", max_attempts: 1)
    _ = claim_job(["mail"], lease_seconds: 1)
    kill()
    wait(48h)
    simulate(() => {
      start([])
      wait(2s)
    })

    wait(2m)
    expect show(id).int_at("attempts_left") == 1 and history(id).int_at("items.size") == 1
  })
}

test "whatever fails, a claim that's retried gets the one trial" {
  set_time_limit(120s)
  with_server(() => {
    pause("mail")
    ids = [submit("mail"), submit("mail")]
    move_clock(30s)
    wes = client_with_key("wes", "claim-1")
    body = `{"kinds":["mail"],"lease_seconds":86400}`
    due_by = checkpoint().at
    _ = simulate(() => wes.post("/claims", body))
    var trial = wes.post("/claims", body)
    if trial.status() == 204 {
      // The trial wasn't due, which is only right if the date was set back. It comes when it is.
      expect checkpoint().at < due_by
      move_clock(Duration.from_ms(due_by - checkpoint().at))
      trial = claim_job(["mail"])
    }

    expect trial.text_at("id") == ids[1] and claim_job(["mail"]).status() == 204
    expect report(trial, "success").status() == 200 and not is_paused("mail")
  })
}

test "whatever fails, a call for many jobs makes all of its changes or none" {
  with_server(() => {
    _ = submit_mail(5)
    olga = client_with_key("olga", "batch-1")
    reply = simulate(() => olga.post("/kinds/mail/park", "\{}"))
    parked = client("olga").get("/jobs?state=parked").int_at("items.size")
    expect parked == 5 or (parked == 0 and reply.end is not :status(200))
    expect olga.post("/kinds/mail/park", "\{}").body == `{"changed":5,"more":false}`
    expect show_kind("mail").json_at("counts") == `{"waiting":0,"running":0,"done":0,"parked":5}`
  })
}

// This fault fails every write, so even the store's reserve, which a report may use, is no help.
test "a report that a full disk refuses changes nothing, and is taken once there's room" {
  with_server(() => {
    id = submit("mail")
    claimed = claim_job(["mail"])
    set_disk_fault(:full)
    expect report(claimed, "success").status() == 507 and show(id).text_at("state") == "running"
    set_disk_fault(:ok)
    wait(10s)
    expect report(claimed, "success").text_at("state") == "done"
  })
}

// Leaves no room but the store's reserve. The journal has some that it set aside earlier, so this
// submits jobs until that's gone too.
fn fill_disk() {
  main_host().edit_disk(disk => { disk.free_bytes = 0 })
  for size in [200_000, 2_000, 0] {
    filler = json.object().put("kind", "filler").put("payload", "x".repeat(size)).finish()
    expect List.filled_by(40, _ => client("shop").post("/jobs", filler).status()).last() == 507
  }
}

test "with only the reserve left, a report is taken, and no more work goes out" {
  with_server(() => {
    ids = [submit("mail"), submit("mail")]
    claimed = claim_job(["mail"])
    fill_disk()
    outcome = each("success", "temporary_failure", "permanent_failure")
    expect report(claimed, outcome).status() == 200
    expect history(ids[0]).text_at("items.0.outcome") == outcome
    expect claim_job(["mail"]).status() == 507 and show(ids[1]).text_at("state") == "waiting"
  })
}

test "a report that's too long for the reserve can be sent again with a shorter message" {
  with_server(() => {
    id = submit("mail")
    claimed = claim_job(["mail"])
    fill_disk()
    for (size, status) in [(2_000, 507), (500, 200)] {
      expect report(claimed, "success", message: "x".repeat(size)).status() == status
    }

    expect history(id).text_at("items.0.message").size == 500
  })
}

test "with only the reserve left, a lease that runs out is taken back" {
  with_server(() => {
    is_trial = each(false, true)
    if is_trial { pause("mail") }
    id = submit("mail", max_attempts: 1)
    move_clock(30s)
    _ = claim_job(["mail"], lease_seconds: 20)
    fill_disk()
    wait(22s)
    expect show(id).text_at("state") == if is_trial { "waiting" } else { "parked" }
    expect history(id).text_at("items.0.outcome") == "lease_expired"
    expect totals().int_at("counts.running") == 0
  })
}

test "with only the reserve left, a lease that ran out in downtime is excused" {
  with_server(() => {
    id = submit("mail", max_attempts: 1)
    wait(2m)  // Until a new store has saved a record of its types, it needs room to start again.
    _ = claim_job(["mail"], lease_seconds: 20)
    fill_disk()
    kill()
    wait(22s)
    start([])
    wait(2s)
    expect show(id).text_at("state") == "waiting" and show(id).int_at("attempts_left") == 1
  })
}

test "with only the reserve left, an operator's change is refused" {
  with_server(() => {
    ids = [submit("mail"), submit("mail"), submit("mail")]
    _ = claim_job(["mail"])
    _ = park(ids[2])
    before = show_kind("mail")
    fill_disk()
    replies = [hold("mail"), park(ids[0]), park(ids[1]), park_many("\{}"), revive_many("\{}")]
    expect replies.map(reply => reply.status()) == [507, 507, 507, 507, 507]
    expect show_kind("mail").body == before.body
  })
}

test "with only the reserve left, a job with the longest kind and key can still go back in line" {
  with_server(() => {
    (kind, key) = ("k".repeat(100), each("x", "\0").repeat(200))
    id = submit_keyed(key, kind).text_at("id")
    claimed = claim_job([kind], lease_seconds: 20)
    fill_disk()
    if each(false, true) {
      expect report(claimed, "temporary_failure", message: "x".repeat(500)).status() == 200
    } else {
      wait(22s)
    }

    expect show(id).text_at("state") == "waiting"
  })
}

test "with only the reserve left, a report is taken though it has an Idempotency-Key" {
  with_server(() => {
    kind = "k".repeat(100)
    id = submit_keyed("x".repeat(200), kind).text_at("id")
    claimed = claim_job([kind])
    fill_disk()
    wes = client_with_key("wes", "7".repeat(36))
    for _ in 0..2 {
      expect report_from(wes, claimed, "temporary_failure", "x".repeat(500)).status() == 200
      expect show(id).text_at("state") == "waiting" and show(id).int_at("attempts_left") == 4
      expect history(id).int_at("items.size") == 1
    }
  })
}

// The store lets only a small change use its reserve, so this makes each part of a report's change
// as large as it can be. A NUL takes two bytes in an index.
test "with only the reserve left, the largest report with a 500-byte message is taken" {
  (producer, worker) = ("p".repeat(255), "w".repeat(255))
  settings = [
    "PRODUCER_TOKENS=shop:shop-0123456789abcdef,{producer}:{producer}-0123456789abcdef",
    "WORKER_TOKENS=wes:wes-0123456789abcdef,{worker}:{worker}-0123456789abcdef",
    "OPERATOR_TOKENS=olga:olga-0123456789abcdef",
  ]

  with_server(settings, () => {
    kind = "k".repeat(100)
    for _ in 0..20 {
      _ = submit(kind)
      _ = report(claim_job([kind]), "success")
    }

    id = submit_keyed(each("x", "\0").repeat(200), kind, producer).text_at("id")
    claimed = claim_job([kind], worker: worker)
    fill_disk()
    sender = if each(false, true) {
      client_with_key(worker, "7".repeat(255))
    } else {
      client(worker)
    }

    outcome = each("success", "temporary_failure", "permanent_failure")
    expect report_from(sender, claimed, outcome, "\0".repeat(500)).status() == 200
    expect history(id).text_at("items.0.outcome") == outcome
  })
}

test "with only the reserve left, a submission is answered only if it has nothing to save" {
  with_server(() => {
    first = submit_keyed()
    fill_disk()
    expect submit_keyed().body == first.body and submit_keyed("b").status() == 507
    shop = client_with_key("shop", "edit-2")
    expect shop.post("/jobs", `{"kind":"mail","payload":1,"unique_key":"a"}`).status() == 507
  })
}
