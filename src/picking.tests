import json
import ./circuit { Circuit }
import ./queue { NewJob }

test "jobs from the same moment go by their ids, and a trial wins a tie as its oldest job would" {
  var state = State {}
  now = Moment.epoch()
  for (id, kind) in [("a", "mail"), ("b", "video"), ("c", "mail"), ("d", "mail"), ("e", "mail.x")] {
    _ = queue.submit(edit state, id, NewJob { kind, payload: json.encode_raw(1) }, "shop", now)
  }

  _ = state.kinds.update("mail", kind => { kind.circuit = Circuit { mode: :paused(now) } })
  expect next_job(state, ["video", "mail"], now) == "d"
}
