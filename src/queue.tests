fn new_job(kind: KindName) -> NewJob { NewJob { kind, payload: json.encode_raw(1) } }

test "at the limit on kinds, only a new kind is refused" {
  var state = State {}
  for number in 1..10_000 { state.kinds.insert("kind-{number}", Kind {}) }
  _ = submit(edit state, "a", new_job("last"), "shop", Moment.epoch())
  _ = submit(edit state, "b", new_job("last"), "shop", Moment.epoch())
  expect submit(edit state, "c", new_job("extra"), "shop", Moment.epoch()) fails error.Error {
    status: 409,
    ..,
  }
}

test "of waiting jobs that share a key, the earliest by date matches, and then the first to arrive" {
  var state = State {}
  now = Moment.epoch()
  new = NewJob { ..new_job("mail"), unique_key: "key" }
  set_back = each(0ms, 1ms)
  _ = submit(edit state, "a", new, "shop", now)
  _ = park(edit state, "a", now)
  _ = submit(edit state, "b", new, "shop", now - set_back)
  _ = revive(edit state, "a", now + 1s)
  (id, _) = already_waiting(state, new, "shop") else panic("both are waiting")
  expect id == if set_back == 0ms { "a" } else { "b" }
}

test "a kind, a producer and a key don't match others that only spell the same together" {
  var state = State {}
  chores: List<(KindName, Text, UniqueKey)> = [
    ("a", "b", "cd"),
    ("a", "bc", "d"),
    ("ab", "c", "d"),
    ("a", "b", "c d"),
    ("a", "b c", "d"),
  ]

  for at, (kind, producer, unique_key) in chores {
    new = NewJob { ..new_job(kind), unique_key }
    expect already_waiting(state, new, producer) is none
    _ = submit(edit state, "{at}", new, producer, Moment.epoch())
    expect already_waiting(state, new, producer) is some((id, _)) and id == "{at}"
  }
}

test "an attempt is leased until the moment that its lease ends" {
  var state = State {}
  now = Moment.epoch()
  _ = submit(edit state, "a", new_job("mail"), "shop", now)
  _ = start(edit state, "a", "wes", now, 5s, ServerStart { at: now })
  expect is_leased(state, "a", 1, now + 5s - 1ms) and not is_leased(state, "a", 1, now + 5s)
}

test "a report is refused from the moment that its lease ends, before the job is taken back" {
  var state = State {}
  now = Moment.epoch()
  _ = submit(edit state, "a", new_job("mail"), "shop", now)
  _ = start(edit state, "a", "wes", now, 5s, ServerStart { at: now })
  sent = Report { worker: "wes", attempt: 1, outcome: :success }
  expect report(edit state, "a", sent, now + 5s) fails error.Error { status: 409, .. }
  expect report(edit state, "a", sent, now + 5s - 1ms).status == :done
}

test "a lease is excused for downtime only if its time was up when the server started" {
  var state = State {}
  now = Moment.epoch()
  _ = submit(edit state, "a", new_job("mail"), "shop", now)
  _ = start(edit state, "a", "wes", now, 5s, ServerStart { at: now })
  restarted_after = each(5s - 1ms, 5s)
  expire_lease(edit state, "a", now + 6s, ServerStart { at: now + restarted_after })
  expect state.jobs.get("a")?.attempts_left == if restarted_after == 5s { 5 } else { 4 }
}

test "a lease is excused if it's taken back 30 seconds late, and not if any sooner" {
  var state = State {}
  server = ServerStart { at: Moment.epoch() }
  _ = submit(edit state, "a", NewJob { ..new_job("mail"), max_attempts: 1 }, "shop", server.at)
  _ = start(edit state, "a", "wes", server.at, 2s, server)
  lateness = each(30s - 1ms, 30s)
  now = server.at + 2s + lateness
  expire_lease(edit state, "a", now, server)
  job = state.jobs.get("a") else panic("a job was lost")
  if lateness == 30s {
    expect job.status == :waiting(now + 10s) and job.attempts_left == 1
  } else {
    expect job.status == :parked(:too_many_failures)
  }

  sent = Report { worker: "wes", attempt: 1, outcome: :success }
  _ = report(edit state, "a", sent, now) catch refusal {
    expect refusal.status == 409 and refusal.client_code() == "lease_expired"
    return
  }

  panic("a late report was taken")
}
