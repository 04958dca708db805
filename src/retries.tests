// Scenes about one job's attempts.
import server/scenarios { move_clock }
import ./clients { claim_job, client, report, show, submit, token_settings }
import ./main

with scenarios

fn with_server(scene: fn()) { scenarios.run(main.main, settings: token_settings, scene) }

test "a job that succeeds is done for good" {
  with_server(() => {
    id = submit("mail")
    claimed = claim_job(["mail"])
    expect report(claimed, "success").text_at("state") == "done"
    expect report(claimed, "temporary_failure").text_at("error") == "attempt_ended"
    move_clock(48h)
    expect claim_job(["mail"]).status() == 204 and show(id).text_at("state") == "done"
  })
}

test "a job that keeps failing waits longer each time, and is then parked" {
  with_server(() => {
    id = submit("mail", max_attempts: 4)
    for delay in [10s, 20s, 40s] {
      expect report(claim_job(["mail"]), "temporary_failure").text_at("state") == "waiting"
      move_clock(delay - 1s)
      expect claim_job(["mail"]).status() == 204
      move_clock(1s)
    }

    expect report(claim_job(["mail"]), "temporary_failure").text_at("state") == "parked"
    move_clock(48h)
    expect claim_job(["mail"]).status() == 204
    expect show(id).text_at("parked_for") == "too_many_failures"
    expect show(id).int_at("attempts") == 4 and show(id).int_at("attempts_left") == 0
  })
}

test "a permanent failure parks a job at once" {
  with_server(() => {
    _ = submit("mail")
    job = report(claim_job(["mail"]), "permanent_failure")
    expect job.text_at("state") == "parked" and job.text_at("parked_for") == "permanent_failure"
  })
}

test "delayed jobs don't hold up a less urgent one" {
  with_server(() => {
    for priority in [100, 99, 1] {
      _ = submit("mail", priority)
      _ = report(claim_job(["mail"]), "temporary_failure")
    }

    low = submit("mail", 0)
    expect claim_job(["mail"]).text_at("id") == low
    expect claim_job(["mail"]).status() == 204
  })
}

test "only the worker that holds an attempt can end it" {
  with_server(() => {
    id = submit("mail")
    first = claim_job(["mail"])
    for other in ["wanda", "shop", "olga"] {
      expect report(first, "success", other).status() == 403
    }

    expect report(first, "unsure").status() == 400
    for path in ["/jobs/{id}/attempts/0", "/jobs/{id}/attempts/2", "/jobs/nothing/attempts/1"] {
      expect client("wes").put(path, `{"outcome":"success"}`).status() == 404
    }

    _ = report(first, "temporary_failure")
    move_clock(10s)
    expect claim_job(["mail"]).int_at("lease.attempt") == 2
    expect report(first, "success").status() == 409
    expect show(id).text_at("state") == "running"
  })
}
