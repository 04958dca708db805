// Scenes about parking and reviving many jobs at once.
import json
import server/scenarios { kill, move_clock, start }
import ./clients {
  Mail, claim_job, client, client_with_key, hold, park_many, pause, report, revive_many, show,
  show_kind, submit, submit_mail, with_server,
}

with scenarios

fn Mail.state_of(self, number: Int) -> Text { show(@id(number)).text_at("state") }

test "a call changes the earliest thousand jobs that match, and its repeat changes no more" {
  set_time_limit(5m)
  with_server(() => {
    mail = submit_mail(2_500)
    for _ in 0..5 {
      _ = client("blog").post("/jobs", `{"kind":"mail","payload":1}`)
    }

    _ = mail.expect_claim(1)
    filter = `{"producer":"shop"}`
    olga = client_with_key("olga", "batch-1")
    for _ in 0..2 {
      expect olga.post("/kinds/mail/park", filter).body == `{"changed":1000,"more":true}`
      expect show_kind("mail").int_at("counts.parked") == 1_000
      kill()
      start([])
    }

    expect mail.ids[1..1_001].all(id => show(id).text_at("state") == "parked")
    expect park_many(filter).body == `{"changed":1000,"more":true}`
    expect park_many(filter).body == `{"changed":499,"more":false}`
    expect park_many(filter).body == `{"changed":0,"more":false}`
    expect show_kind("mail").json_at("counts") == `{"waiting":5,"running":1,"done":0,"parked":2499}`
  })
}

test "each filter picks its jobs, and those that are revived join the back of the line" {
  with_server(() => {
    var mail = Mail { ids: [] }
    for _ in 0..6 {
      move_clock(1s)
      mail.ids.push(submit("mail"))
    }

    _ = report(mail.expect_claim(1), "temporary_failure")
    _ = report(mail.expect_claim(2), "permanent_failure")
    expect park_many(`{"min_attempts":1}`).body == `{"changed":1,"more":false}`
    expect mail.state_of(1) == "parked" and show(mail.id(1)).int_at("attempts_left") == 4

    times = json.object()
      .put("submitted_from", show(mail.id(4)).text_at("submitted_at"))
      .put("submitted_before", show(mail.id(6)).text_at("submitted_at"))
    expect park_many(times.finish()).int_at("changed") == 2
    expect mail.state_of(4) == "parked" and mail.state_of(5) == "parked"

    move_clock(1s)
    expect revive_many(`{"parked_for":"operator"}`).body == `{"changed":3,"more":false}`
    for number in [1, 4, 5] { expect show(mail.id(number)).int_at("attempts_left") == 5 }
    expect mail.state_of(2) == "parked"
    for number in [3, 6, 1, 4, 5] { _ = mail.expect_claim(number) }
  })
}

test "a filter that's misspelled, null or missing is refused, and changes nothing" {
  with_server(() => {
    mail = submit_mail(1)
    expect park_many(`{"parked_for":"operator"}`).status() == 400
    for filter in [
      `{"prodcer":"blog"}`,
      `{"min_attempts":-1}`,
      `{"min_attempts":0.5}`,
      `{"submitted_from":"yesterday"}`,
      `{"submitted_before":1}`,
      `{"parked_for":"fun"}`,
      `{"producer":null}`,
      `{"parked_for":null}`,
      `[]`,
      "",
    ] {
      expect park_many(filter).status() == 400 and revive_many(filter).status() == 400
    }

    expect mail.state_of(1) == "waiting"
  })
}

test "an empty filter matches all of a kind's jobs, even during a hold, and no other kind's" {
  with_server(() => {
    other = submit("mail.bulk")
    expect park_many("\{}").status() == 404 and revive_many("\{}").status() == 404
    _ = submit_mail(2)
    _ = hold("mail")
    expect park_many("\{}").int_at("changed") == 2 and show(other).text_at("state") == "waiting"
    expect revive_many("\{}").int_at("changed") == 2
  })
}

test "jobs that are revived together go out by when they were submitted, whatever the clock did" {
  with_server(() => {
    is_paused = each(false, true)
    later = submit("mail")
    move_clock(-1h)
    earlier = submit("mail")
    move_clock(2h)
    _ = park_many("\{}")
    if is_paused {
      pause("mail")
      _ = report(submit_mail(1).expect_trial(1), "permanent_failure")
    }

    expect revive_many(`{"parked_for":"operator"}`).int_at("changed") == 2
    move_clock(30s)
    expect claim_job(["mail"]).text_at("id") == earlier
    if not is_paused { expect claim_job(["mail"]).text_at("id") == later }
  })
}
