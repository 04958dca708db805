// Scenes about a kind that an operator holds.
import server/scenarios { kill, move_clock, start, wait }
import ./clients {
  claim_job, client, history, hold, is_paused, release, report, revive, show, show_kind, submit,
  submit_mail, with_server,
}

with scenarios

test "a held kind hands out nothing, and an attempt that overlaps the hold is excused" {
  with_server(() => {
    mail = submit_mail(3)
    sms = submit("sms")
    first = mail.expect_claim(1)
    held = hold("mail")
    expect held.json_at("held") == "true" and held.json_at("paused") == "false"
    expect claim_job(["mail", "sms"]).text_at("id") == sms
    expect claim_job(["mail", "sms"]).status() == 204
    kill()
    start([])
    expect claim_job(["mail", "sms"]).status() == 204
    expect client("olga").get("/kinds").json_at("items.0") == held.body

    expect release("mail").json_at("held") == "false"
    expect report(first, "temporary_failure").int_at("attempts_left") == 5
    expect history(mail.id(1)).json_at("items.0.excused") == "true"
    _ = mail.expect_claim(2)
  })
}

test "attempts that overlap a hold aren't recent ones, and those from before it still are" {
  with_server(() => {
    mail = submit_mail(22, max_attempts: 1)
    for number in 1..=9 { _ = report(mail.expect_claim(number), "temporary_failure") }
    claims = List.filled_by(12, at => mail.expect_claim(10 + at))
    _ = hold("mail")
    outcome = each("temporary_failure", "success")
    for claimed in claims {
      job = report(claimed, outcome)
      expect job.text_at("state") == if outcome == "success" { "done" } else { "waiting" }
      expect job.int_at("attempts_left") == 1
    }

    expect release("mail").int_at("pauses") == 0
    _ = report(mail.expect_claim(22), "temporary_failure")
    expect is_paused("mail")
  })
}

test "a hold keeps back a trial, and outlasts the pause" {
  with_server(() => {
    mail = submit_mail(30)
    mail.fail_ten(1)
    before = show_kind("mail")
    _ = hold("mail")
    move_clock(35s)
    expect claim_job(["mail"]).status() == 204
    released = release("mail")
    expect released.body == before.body and released.int_at("pauses") == 1

    trial = mail.expect_claim(30)
    expect trial.json_at("lease.trial") == "true"
    _ = hold("mail")
    _ = report(trial, "success")
    expect not is_paused("mail") and show_kind("mail").json_at("held") == "true"
    expect claim_job(["mail"]).status() == 204
  })
}

test "a trial that fails during a hold keeps its number" {
  with_server(() => {
    mail = submit_mail(30)
    mail.fail_ten(1)
    trial = mail.expect_trial(30)
    _ = hold("mail")
    _ = report(trial, "temporary_failure")
    _ = release("mail")
    expect claim_job(["mail"]).status() == 204
    _ = mail.expect_trial(11)
  })
}

test "submissions, reports, expiries and revivals go on during a hold" {
  with_server(() => {
    mail = submit_mail(2, max_attempts: 1)
    first = mail.expect_claim(1)
    _ = mail.expect_claim(2, lease_seconds: 2)
    _ = hold("mail")
    _ = submit("mail")
    expect report(first, "permanent_failure").text_at("state") == "parked"
    expect revive(mail.id(1)).status() == 200
    wait(3s)
    expect show(mail.id(2)).int_at("attempts_left") == 1
    expect show_kind("mail").int_at("counts.waiting") == 3 and claim_job(["mail"]).status() == 204
  })
}

test "a hold or a release can be repeated, and excuses no attempt that begins afterward" {
  with_server(() => {
    mail = submit_mail(1)
    expect hold("mail").body == hold("mail").body
    expect release("mail").body == release("mail").body
    claimed = mail.expect_claim(1)
    expect release("mail").status() == 200
    expect report(claimed, "temporary_failure").int_at("attempts_left") == 4
  })
}

test "a kind that has no jobs can't be held or released" {
  with_server(() => {
    expect hold("nope").status() == 404 and release("nope").status() == 404
    expect show_kind("nope").status() == 404
  })
}
