// Scenes in which several callers act on one job at the same time, in many orders.
import tasks
import server/scenarios { checkpoint, move_clock, wait }
import ./clients {
  claim_job, client_with_key, history, hold, is_paused, park, park_many, pause, release, report,
  revive, show, show_kind, submit, submit_keyed, submit_mail, time_at, totals, with_server,
}

with scenarios

test "of two reports that disagree, one is taken and the other is refused" {
  with_server(() => {
    id = submit("mail")
    claimed = claim_job(["mail"])
    outcomes = ["success", "permanent_failure"]
    statuses =
      simulate(only: [], () => tasks.map_index(2, at => report(claimed, outcomes[at]).status()))
    expect statuses.sorted() == [200, 409] and history(id).int_at("items.size") == 1
    expect (history(id).text_at("items.0.outcome"), show(id).text_at("state"))
      == if statuses[0] == 200 { ("success", "done") } else { ("permanent_failure", "parked") }
  })
}

test "when a trial's report meets the end of its lease, the kind reopens only if it's taken" {
  with_server(() => {
    pause("mail")
    id = submit("mail")
    move_clock(30s)
    trial = claim_job(["mail"], lease_seconds: 1)
    ends_at = time_at(trial, "lease.ends_at")
    wait(Duration.from_ms(ends_at.ms() - checkpoint().at) - each(0ms, 5ms, 10ms, 50ms))
    status = simulate(only: [], () => report(trial, "success").status())
    wait(3s)

    expect history(id).int_at("items.size") == 1 and show(id).int_at("attempts_left") == 5
    if status == 200 {
      expect history(id).text_at("items.0.outcome") == "success" and not is_paused("mail")
    } else {
      expect status == 409 and history(id).text_at("items.0.outcome") == "lease_expired"
      expect is_paused("mail")
    }
  })
}

test "when two operators revive a job, it's put in line once" {
  with_server(() => {
    id = submit("mail")
    _ = report(claim_job(["mail"]), "permanent_failure")
    statuses = simulate(only: [], () => tasks.map_index(2, _ => revive(id).status()))
    expect statuses.sorted() == [200, 409]
    expect totals().json_at("counts") == `{"waiting":1,"running":0,"done":0,"parked":0}`
  })
}

test "a claim and its own repeat get the same job" {
  with_server(() => {
    ids = [submit("mail"), submit("mail")]
    wes = client_with_key("wes", "claim-1")
    replies =
      simulate(only: [], () => tasks.map_index(2, _ => wes.post("/claims", `{"kinds":["mail"]}`)))
    expect replies[0].text_at("id") == ids[0] and replies[1].body == replies[0].body
    expect show(ids[1]).text_at("state") == "waiting"
  })
}

test "when a trial is parked as its worker reports, just one of them ends it" {
  with_server(() => {
    pause("mail")
    mail = submit_mail(1)
    trial = mail.expect_trial(1)
    statuses = simulate(only: [], () => tasks.map_index(2, at => {
      if at == 0 { park(mail.id(1)).status() } else { report(trial, "success").status() }
    }))

    rows = history(mail.id(1))
    expect statuses.sorted() == [200, 409] and rows.int_at("items.size") == 1
    expect (rows.text_at("items.0.outcome"), is_paused("mail"))
      == if statuses[0] == 200 { ("stopped", true) } else { ("success", false) }
  })
}

test "when two operators park a kind's jobs as a worker claims, each job goes to one of them" {
  with_server(() => {
    _ = submit_mail(3)
    taken = simulate(only: [], () => tasks.map_index(3, at => {
      if at > 0 { return park_many("\{}").int_at("changed") }
      if claim_job(["mail"]).status() == 200 { 1 } else { 0 }
    }))

    kind = show_kind("mail")
    expect taken.sum() == 3 and kind.int_at("counts.running") == taken[0]
    expect kind.int_at("counts.parked") == taken[1] + taken[2]
  })
}

test "a claim that meets a hold either gets nothing or is excused" {
  with_server(() => {
    _ = submit("mail")
    replies = simulate(only: [], () => tasks.map_index(2, at => {
      if at == 0 { hold("mail") } else { claim_job(["mail"]) }
    }))

    _ = release("mail")
    if replies[0].int_at("counts.running") == 0 {
      expect replies[1].status() == 204
    } else {
      expect report(replies[1], "temporary_failure").int_at("attempts_left") == 5
    }
  })
}

test "a submission that meets a claim gets the job only while that's still waiting" {
  with_server(() => {
    first = submit_keyed()
    replies = simulate(only: [], () => tasks.map_index(2, at => {
      if at == 0 { submit_keyed() } else { claim_job(["mail"]) }
    }))

    expect replies[1].text_at("id") == first.text_at("id")
    waiting = show_kind("mail").int_at("counts.waiting")
    if replies[0].status() == 200 {
      expect replies[0].body == first.body and waiting == 0
    } else {
      expect replies[0].status() == 201 and waiting == 1
    }
  })
}

test "when three workers want two jobs, each job goes to one of them" {
  with_server(() => {
    ids = [submit("mail"), submit("mail")]
    replies = simulate(only: [], () => tasks.map_index(3, _ => claim_job(["mail"])))
    expect replies.count(reply => reply.status() == 204) == 1
    for id in ids { expect replies.count(reply => reply.contains(id)) == 1 }
  })
}
