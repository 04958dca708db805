// A batch is one call that parks or revives many jobs. The scenes come first, and then the tests
// that need no server.
import json
import random
import server/scenarios { kill, move_clock, start }
import ./clients {
  Mail, claim_job, client, client_with_key, hold, park_many, pause, report, revive_many, show,
  show_kind, submit, submit_mail, with_server,
}
import ./job { Outcome }
import ./queue { NewJob, Report, ServerStart }

fn Mail.state_of(self, number: Int) -> Text { show(@id(number)).text_at("state") }

test "a batch is the earliest thousand matches, and its repeat changes no more" with scenarios {
  set_time_limit(5m)
  with_server(() => {
    mail = submit_mail(2_500)
    for _ in 0..5 {
      _ = client("blog").post("/jobs", `{"kind":"mail","payload":1}`)
    }

    _ = mail.expect_claim(1)
    filter = `{"producer":"shop"}`
    olga = client_with_key("olga", "batch-1")
    for _ in 0..2 {
      expect olga.post("/kinds/mail/park", filter).body == `{"changed":1000,"more":true}`
      expect show_kind("mail").int_at("counts.parked") == 1_000
      kill()
      start([])
    }

    expect mail.ids[1..1_001].all(id => show(id).text_at("state") == "parked")
    expect park_many(filter).body == `{"changed":1000,"more":true}`
    expect park_many(filter).body == `{"changed":499,"more":false}`
    expect park_many(filter).body == `{"changed":0,"more":false}`
    expect show_kind("mail").json_at("counts") == `{"waiting":5,"running":1,"done":0,"parked":2499}`
  })
}

test "each filter picks its jobs, and those that are revived join the back of the line"
    with scenarios {
  with_server(() => {
    var mail = Mail { ids: [] }
    for _ in 0..6 {
      move_clock(1s)
      mail.ids.push(submit("mail"))
    }

    _ = report(mail.expect_claim(1), "temporary_failure")
    _ = report(mail.expect_claim(2), "permanent_failure")
    expect park_many(`{"min_attempts":1}`).body == `{"changed":1,"more":false}`
    expect mail.state_of(1) == "parked" and show(mail.id(1)).int_at("attempts_left") == 4

    times = json.object()
      .put("submitted_from", show(mail.id(4)).text_at("submitted_at"))
      .put("submitted_before", show(mail.id(6)).text_at("submitted_at"))
    expect park_many(times.finish()).int_at("changed") == 2
    expect mail.state_of(4) == "parked" and mail.state_of(5) == "parked"

    move_clock(1s)
    expect revive_many(`{"parked_for":"operator"}`).body == `{"changed":3,"more":false}`
    for number in [1, 4, 5] { expect show(mail.id(number)).int_at("attempts_left") == 5 }
    expect mail.state_of(2) == "parked"
    for number in [3, 6, 1, 4, 5] { _ = mail.expect_claim(number) }
  })
}

test "a filter that's misspelled, null or missing is refused, and changes nothing" with scenarios {
  with_server(() => {
    mail = submit_mail(1)
    expect park_many(`{"parked_for":"operator"}`).status() == 400
    for filter in [
      `{"prodcer":"blog"}`,
      `{"min_attempts":-1}`,
      `{"min_attempts":0.5}`,
      `{"submitted_from":"yesterday"}`,
      `{"submitted_before":1}`,
      `{"parked_for":"fun"}`,
      `{"producer":null}`,
      `{"parked_for":null}`,
      `[]`,
      "",
    ] {
      expect park_many(filter).status() == 400 and revive_many(filter).status() == 400
    }

    expect mail.state_of(1) == "waiting"
  })
}

test "an empty filter matches all of a kind's jobs, even during a hold, and no other kind's"
    with scenarios {
  with_server(() => {
    other = submit("mail.bulk")
    expect park_many("\{}").status() == 404 and revive_many("\{}").status() == 404
    _ = submit_mail(2)
    _ = hold("mail")
    expect park_many("\{}").int_at("changed") == 2 and show(other).text_at("state") == "waiting"
    expect revive_many("\{}").int_at("changed") == 2
  })
}

test "jobs that are revived together go out by when they were submitted, whatever the clock did"
    with scenarios {
  with_server(() => {
    is_paused = each(false, true)
    later = submit("mail")
    move_clock(-1h)
    earlier = submit("mail")
    move_clock(2h)
    _ = park_many("\{}")
    if is_paused {
      pause("mail")
      _ = report(submit_mail(1).expect_trial(1), "permanent_failure")
    }

    expect revive_many(`{"parked_for":"operator"}`).int_at("changed") == 2
    move_clock(30s)
    expect claim_job(["mail"]).text_at("id") == earlier
    if not is_paused { expect claim_job(["mail"]).text_at("id") == later }
  })
}

const epoch = Moment.epoch()
const server = ServerStart { at: epoch }

fn add_job(edit state: State, id: Str, producer: Str, now: Moment) {
  new = NewJob { kind: "mail", payload: json.encode_raw(1), max_attempts: 2 }
  _ = queue.submit(edit state, id, new, producer, now)
}

// The jobs' times of submission have ties, and aren't in the order of their ids.
fn mixed_jobs(edit rng: random.Rng) -> State {
  var state = State {}, now = epoch + 1h
  for number in 0..60 {
    id = number.zero_pad(2)
    add_job(edit state, id, ["shop", "shop2", "blog"][rng.below(3)], epoch + 1s * rng.below(8))
    for attempt in 1..=rng.below(4) {
      now += 1h  // so that no failure is recent, and the kind is never paused
      if state.jobs.get(id)?.stage() == :parked { _ = queue.revive(edit state, id, now) }
      _ = queue.start(edit state, id, "wes", now, 1s, server)
      outcome = if rng.below(4) == 0 { Outcome.permanent_failure } else { :temporary_failure }
      _ = queue.report(edit state, id, Report { worker: "wes", attempt, outcome }, now)
    }

    if state.jobs.get(id)?.stage() == :waiting and rng.below(3) == 0 {
      _ = queue.park(edit state, id, now)
    }
  }

  state
}

fn any_filter(edit rng: random.Rng) -> Filter {
  var filter = Filter {}
  if rng.below(3) == 0 { filter.producer = ["shop", "blog", "sho", ""][rng.below(4)] }
  if rng.below(3) == 0 { filter.submitted_from = epoch + 1s * rng.below(9) }
  if rng.below(3) == 0 { filter.submitted_before = epoch + 1s * rng.below(9) }
  if rng.below(3) == 0 { filter.min_attempts = AttemptCount(rng.below(5)) }
  if rng.below(3) == 0 { filter.parked_for = ParkedFor.all[rng.below(3)] }
  filter
}

test "a batch's search finds the same jobs as a plain one, in the same order" {
  var rng = random.new(each(0..10))
  state = mixed_jobs(edit rng)
  for _ in 0..100 {
    (filter, stage) = (any_filter(edit rng), [Stage.waiting, :parked][rng.below(2)])
    rows = state.jobs.all().to_list().filter(((_, job)) => {
      job.stage() == stage
        and job.producer == (filter.producer else job.producer)
        and job.submitted_at >= (filter.submitted_from else epoch)
        and job.submitted_at < (filter.submitted_before else epoch + 1h)
        and job.attempts >= (filter.min_attempts else 0)
        and (filter.parked_for.map(reason => job.status == :parked(reason)) else true)
    })

    ids = rows.sorted_by(((_, job)) => job.submitted_at).map(row => row.0)
    limit = [1, 5, 100][rng.below(3)]
    expect earliest_matches(state, "mail", stage, filter, limit) == ids.first_items(limit)
  }
}

test "a batch says that there are more only if a thousand and one jobs match" {
  var state = State {}
  count = each(1_000, 1_001)
  for number in 0..count { add_job(edit state, number.zero_pad(4), "shop", epoch) }
  for action in Action.all {
    expect apply(edit state, action, "mail", Filter {}, epoch)
      == Batch { changed: 1_000, more: count == 1_001 }
    if count == 1_001 {
      expect apply(edit state, action, "mail", Filter {}, epoch).changed == 1
    }
  }
}
