// Scenes about a job that an operator parks.
import server/scenarios { kill, move_clock, start, wait }
import ./clients {
  claim_job, client_with_key, history, is_paused, park, report, revive, show, show_kind, submit,
  submit_mail, time_at, with_server,
}

with scenarios

test "a waiting job is parked with its attempts and no new row, and can be revived" {
  with_server(() => {
    id = submit("mail")
    _ = report(claim_job(["mail"]), "temporary_failure")
    job = park(id)
    expect job.text_at("state") == "parked" and job.text_at("parked_for") == "operator"
    kill()
    start([])
    move_clock(1m)
    expect show(id).int_at("attempts_left") == 4 and history(id).int_at("items.size") == 1
    expect claim_job(["mail"]).status() == 204
    expect revive(id).int_at("attempts_left") == 5 and claim_job(["mail"]).text_at("id") == id
  })
}

test "parking a trial's job ends it as a failed trial" {
  with_server(() => {
    mail = submit_mail(30)
    mail.fail_ten(1)
    trial = mail.expect_trial(30, lease_seconds: 86_400)
    job = park(mail.id(30))
    expect job.text_at("parked_for") == "operator" and job.int_at("attempts_left") == 5
    rows = history(mail.id(30))
    expect rows.int_at("items.size") == 1 and rows.text_at("items.0.outcome") == "stopped"
    expect rows.json_at("items.0.trial") == "true" and rows.json_at("items.0.excused") == "true"

    late = report(trial, "success")
    expect late.status() == 409 and late.text_at("error") == "attempt_ended"
    again = park(mail.id(30))
    expect again.status() == 409 and again.text_at("error") == "not_parkable"

    ended_at = time_at(rows, "items.0.ended_at")
    expect is_paused("mail")
    expect time_at(show_kind("mail"), "next_trial_at") == ended_at + 30s
    _ = mail.expect_trial(11)
  })
}

test "a stopped attempt costs nothing, and isn't one of its kind's recent attempts" {
  with_server(() => {
    mail = submit_mail(11, max_attempts: 1)
    for number in 1..=9 { _ = report(mail.expect_claim(number), "temporary_failure") }
    _ = mail.expect_claim(10)
    expect park(mail.id(10)).int_at("attempts_left") == 1 and not is_paused("mail")
    _ = report(mail.expect_claim(11), "temporary_failure")
    expect is_paused("mail")
  })
}

test "a stopped lease isn't handed out again, taken back or mistaken for the next" {
  with_server(() => {
    id = submit("mail")
    wes = client_with_key("wes", "claim-1")
    body = `{"kinds":["mail"],"lease_seconds":2}`
    first = wes.post("/claims", body)
    _ = park(id)
    expect wes.post("/claims", body).text_at("error") == "lease_ended"
    _ = revive(id)
    expect claim_job(["mail"]).int_at("lease.attempt") == 2
    wait(3s)
    expect report(first, "success").text_at("error") == "attempt_ended"
    expect show(id).text_at("state") == "running" and history(id).int_at("items.size") == 1
  })
}

test "a job that's done or parked can't be parked, and an unknown one isn't found" {
  with_server(() => {
    id = submit("mail")
    _ = report(claim_job(["mail"]), each("success", "permanent_failure"))
    before = show(id)
    refusal = park(id)
    expect refusal.status() == 409 and refusal.text_at("error") == "not_parkable"
    expect show(id).body == before.body and park("nothing").status() == 404
  })
}

test "no worker can report that it was stopped" {
  with_server(() => {
    id = submit("mail")
    expect report(claim_job(["mail"]), "stopped").status() == 400
    expect show(id).text_at("state") == "running"
  })
}
