import json
import ./circuit { Circuit }
import ./queue { NewJob }

test "jobs from the same moment go by their ids, and a trial wins a tie as its oldest job would" {
  var state = State {}
  now = Moment.epoch()
  for (id, kind) in [("a", "mail"), ("b", "video"), ("c", "mail"), ("d", "mail"), ("e", "mail.x")] {
    _ = queue.submit(edit state, id, NewJob { kind, payload: json.encode_raw(1) }, "shop", now)
  }

  _ = state.kinds.update("mail", kind => { kind.circuit = Circuit { mode: :paused(now) } })
  expect next_job(state, ["video", "mail"], now) == "d"
}

test "a revived job that's untried is the newest only if it's ready, whatever the clock has done" {
  var state = State {}
  now = Moment.epoch() + 24h
  (submitted_after, revived_after) = (each(-1h, 1h), each(0ms, 1ms))
  new = NewJob { kind: "mail", payload: json.encode_raw(1) }
  _ = queue.submit(edit state, "a", new, "shop", now - 3h)
  for (id, submitted_at, revived_at) in [
    ("b", now - 2h, now),
    ("c", now + submitted_after, now + revived_after),
  ] {
    _ = queue.submit(edit state, id, new, "shop", submitted_at)
    _ = queue.park(edit state, id, submitted_at)
    _ = queue.revive(edit state, id, revived_at)
  }

  _ = state.kinds.update("mail", kind => { kind.circuit = Circuit { mode: :paused(now) } })
  expect next_job(state, ["mail"], now) == if revived_after == 0ms { "c" } else { "b" }
}
