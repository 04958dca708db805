// Breaks each rule in leases.stet.
import ../circuit { Circuit, Sample }
import ../job { Attempt, Job, Lease }
import ./fixtures {
  attempts_rule, broken_by, broken_by_row, broken_by_step, ended_attempt, history_rule, lease,
  move_job, paused, running_job, start, state_with, waiting_job,
}

const lease_rule = "a lease lasts until its worker reports, its time is up or its job is parked"

test "a lease begins now, for the worker that asked" {
  for false_lease in [
    Lease { ..lease, worker: "wanda" },
    Lease { ..lease, started_at: start + 1ms },
    Lease { ..lease, ends_at: start },
    Lease { ..lease, server_started_at: start },
  ] {
    expect broken_by_step(waiting_job, Job { ..running_job, status: :running(false_lease) })
      == lease_rule
  }
}

test "only its worker reports on a lease, and only in time" {
  expect broken_by_row(ended_attempt, each("wanda", "")) == lease_rule
  now = lease.ends_at - each(0ms, 1ms)
  expect broken_by_row(Attempt { ..ended_attempt, ended_at: now }, "wes", now)
    == if now < lease.ends_at { "" } else { lease_rule }
}

test "a lease isn't taken back before its time" {
  now = lease.ends_at - each(0ms, 1ms)
  expired = Attempt { ..ended_attempt, outcome: :lease_expired, ended_at: now }
  retried = Job { ..running_job, status: :waiting(now + 40s), attempts_left: 2 }
  expect broken_by(state_with(running_job), each("", "wes"), now, state => {
    move_job(edit state, running_job, retried)
    state.history.insert(("a", 1), expired)
  }) == if now < lease.ends_at { lease_rule } else { "" }
}

const downtime_rule = "downtime counts against neither a job nor its kind"

// Returns the rule that's broken if the running job's lease is taken back in this way, by a server
// that started this long after the lease's end. That happens `lateness` after its end.
fn broken_by_expiry(
  started_after: Duration,
  attempts_left: Int,
  is_excused: Bool,
  circuit: Circuit = Circuit {},
  granted: Lease = lease,
  lateness: Duration = 1s,
) -> Text {
  was = Job { ..running_job, status: :running(granted) }
  now = granted.ends_at + lateness
  expired = Attempt {
    ..ended_attempt,
    lease: granted,
    outcome: :lease_expired,
    ended_at: now,
    is_excused,
  }

  broken_by(state_with(was), "", now, state => {
    state.server_started_at = granted.ends_at + started_after
    move_job(edit state, was, Job { ..was, status: :waiting(now + 40s), attempts_left })
    state.history.insert(("a", 1), expired)
    _ = state.kinds.update("mail", kind => { kind.circuit = circuit })
  })
}

test "downtime counts against neither a job nor its kind" {
  expect broken_by_expiry(0ms, 3, true) == ""
  expect broken_by_expiry(0ms, 2, true) == downtime_rule
  expect broken_by_expiry(0ms, 3, false) == history_rule

  now = lease.ends_at + 1s
  sampled = Circuit { mode: :active([Sample { ended_at: now, has_failed: true }]) }
  for circuit in [sampled, Circuit { ..paused, mode: :paused(now + 30s) }] {
    expect broken_by_expiry(0ms, 3, true, circuit) == downtime_rule
  }
}

test "a lease that had time when the server started, or was granted since, isn't excused" {
  (started_after, granted) =
    each((-1ms, lease), (0ms, Lease { ..lease, server_started_at: lease.ends_at }))
  expect broken_by_expiry(started_after, 2, false, granted: granted) == ""
  expect broken_by_expiry(started_after, 3, false, granted: granted) == attempts_rule
  expect broken_by_expiry(started_after, 2, true, granted: granted) == history_rule
}

test "a lease that's taken back 30 seconds late counts against neither a job nor its kind" {
  rule = "a lease that's taken back 30 seconds late counts against neither a job nor its kind"
  lateness = each(30s, 1m, 100_000h)
  expect broken_by_expiry(-1ms, 3, true, lateness: lateness) == ""
  expect broken_by_expiry(-1ms, 2, true, lateness: lateness) == rule
  expect broken_by_expiry(-1ms, 3, false, lateness: lateness) == history_rule

  now = lease.ends_at + lateness
  sampled = Circuit { mode: :active([Sample { ended_at: now, has_failed: true }]) }
  for circuit in [sampled, Circuit { ..paused, mode: :paused(now + 30s) }] {
    expect broken_by_expiry(-1ms, 3, true, circuit, lateness: lateness) == rule
  }
}

test "a lease that's taken back under 30 seconds late isn't excused" {
  lateness = each(0ms, 30s - 1ms)
  expect broken_by_expiry(-1ms, 2, false, lateness: lateness) == ""
  expect broken_by_expiry(-1ms, 3, false, lateness: lateness) == attempts_rule
  expect broken_by_expiry(-1ms, 2, true, lateness: lateness) == history_rule
}
