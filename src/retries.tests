// Scenes about one job's attempts.
import server/scenarios { kill, move_clock, start, wait }
import ./clients { claim_job, client, history, report, revive, show, submit, with_server }

with scenarios

test "a job that succeeds is done for good" {
  with_server(() => {
    id = submit("mail")
    claimed = claim_job(["mail"])
    expect report(claimed, "success").text_at("state") == "done"
    expect report(claimed, "temporary_failure").text_at("error") == "attempt_ended"
    move_clock(48h)
    expect claim_job(["mail"]).status() == 204 and show(id).text_at("state") == "done"
  })
}

test "a job that keeps failing waits longer each time, and is then parked" {
  with_server(() => {
    id = submit("mail", max_attempts: 4)
    for delay in [10s, 20s, 40s] {
      expect report(claim_job(["mail"]), "temporary_failure").text_at("state") == "waiting"
      move_clock(delay - 1s)
      expect claim_job(["mail"]).status() == 204
      move_clock(1s)
    }

    expect report(claim_job(["mail"]), "temporary_failure").text_at("state") == "parked"
    move_clock(48h)
    expect claim_job(["mail"]).status() == 204
    expect show(id).text_at("parked_for") == "too_many_failures"
    expect show(id).int_at("attempts") == 4 and show(id).int_at("attempts_left") == 0
  })
}

test "a permanent failure parks a job at once" {
  with_server(() => {
    _ = submit("mail")
    job = report(claim_job(["mail"]), "permanent_failure")
    expect job.text_at("state") == "parked" and job.text_at("parked_for") == "permanent_failure"
  })
}

test "only an attempt's own worker can end it" {
  with_server(() => {
    id = submit("mail")
    first = claim_job(["mail"])
    for other in ["wanda", "shop", "olga"] {
      expect report(first, "success", other).status() == 403
    }

    for outcome in ["unsure", "lease_expired"] { expect report(first, outcome).status() == 400 }
    for path in ["/jobs/{id}/attempts/0", "/jobs/{id}/attempts/2", "/jobs/nothing/attempts/1"] {
      expect client("wes").put(path, `{"outcome":"success"}`).status() == 404
    }

    _ = report(first, "temporary_failure")
    move_clock(10s)
    expect claim_job(["mail"]).int_at("lease.attempt") == 2
    expect report(first, "success").status() == 409
    expect show(id).text_at("state") == "running"
  })
}

test "a report that's sent again changes nothing, even once the next attempt has begun" {
  with_server(() => {
    id = submit("mail")
    first = claim_job(["mail"])
    for _ in 0..2 {
      expect report(first, "temporary_failure").int_at("attempts_left") == 4
    }

    move_clock(10s)
    _ = claim_job(["mail"])
    expect report(first, "temporary_failure").text_at("state") == "running"
    expect report(first, "temporary_failure", "wanda").status() == 403
    expect show(id).int_at("attempts_left") == 4 and history(id).int_at("items.size") == 1
  })
}

test "operators read a job's attempts in order" {
  with_server(() => {
    id = submit("mail")
    expect history(id).body == `{"items":[]}`
    _ = report(claim_job(["mail"]), "temporary_failure", message: "relay is down")
    move_clock(10s)
    _ = report(claim_job(["mail"], worker: "wanda"), "success", "wanda")

    attempts = history(id)
    expect attempts.int_at("items.size") == 2
    expect attempts.text_at("items.0.outcome") == "temporary_failure"
    expect attempts.text_at("items.0.message") == "relay is down"
    expect attempts.text_at("items.1.worker") == "wanda"

    olga = client("olga")
    cursor = olga.get("/jobs/{id}/attempts?limit=1").text_at("next")
    expect olga.get("/jobs/{id}/attempts?cursor={cursor}").int_at("items.0.attempt") == 2
    expect history("nothing").status() == 404
  })
}

test "a lease that runs out is a temporary failure, and a late report is refused" {
  with_server(() => {
    id = submit("mail")
    first = claim_job(["mail"], lease_seconds: 5)
    wait(4s)
    expect show(id).text_at("state") == "running"
    wait(2s)
    expect show(id).text_at("state") == "waiting" and show(id).int_at("attempts_left") == 4
    expect history(id).text_at("items.0.outcome") == "lease_expired"

    wait(10s)
    second = claim_job(["mail"])
    expect report(first, "success").text_at("error") == "lease_expired"
    expect report(second, "success").text_at("state") == "done"
  })
}

test "a lease outlasts a crash, and one that ran out meanwhile is ended" {
  with_server(() => {
    ids = [submit("mail", max_attempts: 1), submit("mail")]
    _ = claim_job(["mail"], lease_seconds: 5)
    long = claim_job(["mail"], lease_seconds: 300)
    kill()
    wait(10s)
    start([])
    wait(1s)
    expect show(ids[0]).text_at("state") == "waiting" and show(ids[0]).int_at("attempts_left") == 1
    expect report(long, "success").text_at("state") == "done"
  })
}

test "a revived job has all of its attempts again, and keeps its history" {
  with_server(() => {
    id = submit("mail", max_attempts: 2)
    expect revive(id).text_at("error") == "not_parked" and revive("nothing").status() == 404
    _ = report(claim_job(["mail"]), "temporary_failure")
    move_clock(10s)
    _ = report(claim_job(["mail"]), each("temporary_failure", "permanent_failure"))
    expect revive(id).int_at("attempts_left") == 2
    third = claim_job(["mail"])
    expect third.int_at("lease.attempt") == 3 and revive(id).status() == 409
    _ = report(third, "temporary_failure")
    move_clock(10s)  // The delays have started over.
    _ = report(claim_job(["mail"]), "success")
    expect history(id).int_at("items.size") == 4 and revive(id).status() == 409
  })
}

test "a clock that's set back doesn't end a lease before its date" {
  with_server(() => {
    id = submit("mail")
    _ = claim_job(["mail"], lease_seconds: 5)
    step_back = each(30s, 1h)
    move_clock(-step_back)
    wait(10s)
    expect show(id).text_at("state") == "running"
    move_clock(step_back)
    wait(3s)
    expect history(id).text_at("items.0.outcome") == "lease_expired"
  })
}
