// Sends generated requests, with restarts and jumps of the clock. None may panic, get a 500 or
// break one of the store's rules.
import server/access_test { Customer }
import server/request_search
import server/scenarios { move_clock }
import ./clients {
  claim_job, client, hold, park, pause, release, report, revive, submit, with_server,
}

with scenarios

// Chance would seldom pause a kind, so this leaves one with parked jobs, a waiting job and a trial.
fn set_up(kind: Str) -> Customer {
  pause(kind)
  for _ in 0..2 { _ = submit(kind, max_attempts: 1) }
  revived = submit(kind)
  move_clock(30s)
  _ = report(claim_job([kind]), "permanent_failure")
  _ = revive(revived)
  move_clock(30s)
  _ = claim_job([kind])

  // These refuse nearly any body that's made up, so the search needs an example of each.
  _ = park(submit(kind))
  _ = hold(kind)
  _ = release(kind)
  Customer { people: ["olga", "wes", "wanda", "shop"].map(name => client(name)) }
}

test "no request breaks a rule" (seed: request_search.Seed) {
  set_time_limit(5m)
  request_search.run(with_server, seed, set_up)
}
