// Each of these runs many times, with a different crash, power failure or disk fault in `simulate`.
import tasks
import server/scenarios { checkpoint, kill, move_clock, start, wait }
import ./clients {
  claim_job, client, client_with_key, history, is_paused, pause, report, show, show_kind, submit,
  submit_keyed, submit_mail, time_at, totals, with_server,
}

with scenarios

test "whatever fails, a submission that's retried is counted once" {
  with_server(() => {
    shop = client_with_key("shop", "order-17")
    body = `{"kind":"mail","payload":1}`
    _ = simulate(() => shop.post("/jobs", body))
    expect shop.post("/jobs", body).status() == 201
    expect totals().body == `{"submitted":1,"counts":{"waiting":1,"running":0,"done":0,"parked":0}}`
  })
}

// A 200 mustn't rest on a job that the other submission made, but never saved.
test "whatever fails, two submissions with one key leave one job, if either is accepted" {
  with_server(() => {
    replies = simulate(() => tasks.map_index(2, _ => submit_keyed()))
    last = submit_keyed()
    for reply in replies.filter(reply => reply.end is :status(200 | 201)) {
      expect last.status() == 200 and last.body == reply.body
    }

    expect totals().body == `{"submitted":1,"counts":{"waiting":1,"running":0,"done":0,"parked":0}}`
  })
}

test "whatever fails, a report that's retried uses up one attempt" {
  with_server(() => {
    id = submit("mail")
    claimed = claim_job(["mail"], lease_seconds: 86_400)
    _ = simulate(() => report(claimed, "temporary_failure"))
    expect report(claimed, "temporary_failure").int_at("attempts_left") == 4
    expect history(id).int_at("items.size") == 1
  })
}

test "whatever fails, a lease that runs out is ended once" {
  with_server(() => {
    id = submit("mail")
    claimed = claim_job(["mail"], lease_seconds: 1)
    since = checkpoint()
    simulate(() => wait(2s))
    wait(2m)

    // Unless a fault made it late, it's excused only if one stopped the server, and the lease was
    // over when it came back.
    is_late = time_at(history(id), "items.0.ended_at") >= time_at(claimed, "lease.ends_at") + 30s
    is_excused = history(id).json_at("items.0.excused") == "true"
    expect if is_late { is_excused } else { not is_excused or since.output().contains("ready") }
    expect show(id).int_at("attempts_left") == if is_excused { 5 } else { 4 }
    expect history(id).int_at("items.size") == 1
  })
}

test "whatever fails at the start, a lease that ran out in downtime is excused" {
  with_server(() => {
    id = submit("mail", max_attempts: 1)
    _ = claim_job(["mail"], lease_seconds: 1)
    kill()
    wait(48h)
    simulate(() => {
      start([])
      wait(2s)
    })

    wait(2m)
    expect show(id).int_at("attempts_left") == 1 and history(id).int_at("items.size") == 1
  })
}

test "whatever fails, a claim that's retried gets the one trial" {
  set_time_limit(120s)
  with_server(() => {
    pause("mail")
    ids = [submit("mail"), submit("mail")]
    move_clock(30s)
    wes = client_with_key("wes", "claim-1")
    body = `{"kinds":["mail"],"lease_seconds":86400}`
    due_by = checkpoint().at
    _ = simulate(() => wes.post("/claims", body))
    var trial = wes.post("/claims", body)
    if trial.status() == 204 {
      // The trial wasn't due, which is only right if the date was set back. It comes when it is.
      expect checkpoint().at < due_by
      move_clock(Duration.from_ms(due_by - checkpoint().at))
      trial = claim_job(["mail"])
    }

    expect trial.text_at("id") == ids[1] and claim_job(["mail"]).status() == 204
    expect report(trial, "success").status() == 200 and not is_paused("mail")
  })
}

test "whatever fails, a call for many jobs makes all of its changes or none" {
  with_server(() => {
    _ = submit_mail(5)
    olga = client_with_key("olga", "batch-1")
    reply = simulate(() => olga.post("/kinds/mail/park", "\{}"))
    parked = client("olga").get("/jobs?state=parked").int_at("items.size")
    expect parked == 5 or (parked == 0 and reply.end is not :status(200))
    expect olga.post("/kinds/mail/park", "\{}").body == `{"changed":5,"more":false}`
    expect show_kind("mail").json_at("counts") == `{"waiting":0,"running":0,"done":0,"parked":5}`
  })
}
