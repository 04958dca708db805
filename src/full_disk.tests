// Scenes about what's taken and what's refused when the disk is full. The store keeps a little room
// in reserve, which only a small change may use.
import json
import server/scenarios { kill, main_host, move_clock, set_disk_fault, start, wait }
import ./clients {
  claim_job, client, client_with_key, history, hold, park, park_many, pause, report, report_from,
  revive_many, show, show_kind, submit, submit_keyed, totals, with_server,
}

with scenarios

// This fault fails every write, so even the store's reserve, which a report may use, is no help.
test "a report that a full disk refuses changes nothing, and is taken once there's room" {
  with_server(() => {
    id = submit("mail")
    claimed = claim_job(["mail"])
    set_disk_fault(:full)
    expect report(claimed, "success").status() == 507 and show(id).text_at("state") == "running"
    set_disk_fault(:ok)
    wait(10s)
    expect report(claimed, "success").text_at("state") == "done"
  })
}

// Leaves no room but the store's reserve. The journal has some that it took earlier, so this
// submits jobs until that's gone too.
fn fill_disk() {
  main_host().edit_disk(disk => { disk.free_bytes = 0 })
  for size in [200_000, 2_000, 0] {
    filler = json.object().put("kind", "filler").put("payload", "x".repeat(size)).finish()
    expect List.filled_by(40, _ => client("shop").post("/jobs", filler).status()).last() == 507
  }
}

test "with only the reserve left, a report is taken, and no more work goes out" {
  with_server(() => {
    ids = [submit("mail"), submit("mail")]
    claimed = claim_job(["mail"])
    fill_disk()
    outcome = each("success", "temporary_failure", "permanent_failure")
    expect report(claimed, outcome).status() == 200
    expect history(ids[0]).text_at("items.0.outcome") == outcome
    expect claim_job(["mail"]).status() == 507 and show(ids[1]).text_at("state") == "waiting"
  })
}

test "a report that's too long for the reserve can be sent again with a shorter message" {
  with_server(() => {
    id = submit("mail")
    claimed = claim_job(["mail"])
    fill_disk()
    for (size, status) in [(2_000, 507), (500, 200)] {
      expect report(claimed, "success", message: "x".repeat(size)).status() == status
    }

    expect history(id).text_at("items.0.message").size == 500
  })
}

test "with only the reserve left, a lease that runs out is taken back" {
  with_server(() => {
    is_trial = each(false, true)
    if is_trial { pause("mail") }
    id = submit("mail", max_attempts: 1)
    move_clock(30s)
    _ = claim_job(["mail"], lease_seconds: 20)
    fill_disk()
    wait(22s)
    expect show(id).text_at("state") == if is_trial { "waiting" } else { "parked" }
    expect history(id).text_at("items.0.outcome") == "lease_expired"
    expect totals().int_at("counts.running") == 0
  })
}

test "with only the reserve left, a lease that ran out in downtime is excused" {
  with_server(() => {
    id = submit("mail", max_attempts: 1)
    wait(2m)  // Until a new store has saved a record of its types, it needs room to start again.
    _ = claim_job(["mail"], lease_seconds: 20)
    fill_disk()
    kill()
    wait(22s)
    start([])
    wait(2s)
    expect show(id).text_at("state") == "waiting" and show(id).int_at("attempts_left") == 1
  })
}

test "with only the reserve left, an operator's change is refused" {
  with_server(() => {
    ids = [submit("mail"), submit("mail"), submit("mail")]
    _ = claim_job(["mail"])
    _ = park(ids[2])
    before = show_kind("mail")
    fill_disk()
    replies = [hold("mail"), park(ids[0]), park(ids[1]), park_many("\{}"), revive_many("\{}")]
    expect replies.map(reply => reply.status()) == [507, 507, 507, 507, 507]
    expect show_kind("mail").body == before.body
  })
}

test "with only the reserve left, a lease is taken back for the longest kind and key" {
  with_server(() => {
    kind = "k".repeat(100)
    id = submit_keyed(each("x", "\0").repeat(200), kind).text_at("id")
    _ = claim_job([kind], lease_seconds: 20)
    fill_disk()
    wait(22s)
    expect show(id).text_at("state") == "waiting"
  })
}

// This makes each part of a report's change as large as it can be. A NUL takes two bytes in an
// index.
test "with only the reserve left, the largest report with a 500-byte message is taken, once" {
  (producer, worker) = ("p".repeat(255), "w".repeat(255))
  settings = [
    "PRODUCER_TOKENS=shop:shop-0123456789abcdef,{producer}:{producer}-0123456789abcdef",
    "WORKER_TOKENS=wes:wes-0123456789abcdef,{worker}:{worker}-0123456789abcdef",
    "OPERATOR_TOKENS=olga:olga-0123456789abcdef",
  ]

  with_server(settings, () => {
    kind = "k".repeat(100)
    for _ in 0..20 {
      _ = submit(kind)
      _ = report(claim_job([kind]), "success")
    }

    id = submit_keyed(each("x", "\0").repeat(200), kind, producer).text_at("id")
    claimed = claim_job([kind], worker: worker)
    fill_disk()
    has_key = each(false, true)
    sender = if has_key { client_with_key(worker, "7".repeat(255)) } else { client(worker) }
    message = each("x", "\0").repeat(500)
    (outcome, state, attempts_left) = each(
      ("success", "done", 5),
      ("temporary_failure", "waiting", 4),
      ("permanent_failure", "parked", 4),
    )

    for _ in 0..2 {
      expect report_from(sender, claimed, outcome, message).status() == 200
      (job, rows) = (show(id), history(id))
      expect job.text_at("state") == state and job.int_at("attempts_left") == attempts_left
      expect rows.int_at("items.size") == 1 and rows.text_at("items.0.outcome") == outcome
    }
  })
}

test "with only the reserve left, a submission is answered only if it has nothing to save" {
  with_server(() => {
    first = submit_keyed()
    fill_disk()
    expect submit_keyed().body == first.body and submit_keyed("b").status() == 507
    shop = client_with_key("shop", "edit-2")
    expect shop.post("/jobs", `{"kind":"mail","payload":1,"unique_key":"a"}`).status() == 507
  })
}
