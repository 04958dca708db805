// Scenes about leases that are out when the server stops, or can't take them back in time.
import server/scenarios {
  Reply, kill, main_host, move_clock, power_loss, send_sigterm, set_disk_fault, start, wait,
}
import ./clients {
  claim_job, history, is_paused, pause, report, show, show_kind, submit, time_at, with_server,
}

with scenarios

fn be_down_for(downtime: Duration) {
  kill()
  wait(downtime)
  start([])
}

// Returns the claims of twelve jobs that are on their last attempts.
fn claim_twelve(lease_seconds: Int = 2) -> List<Reply> {
  for _ in 0..12 { _ = submit("mail", max_attempts: 1) }
  List.filled_by(12, _ => claim_job(["mail"], lease_seconds))
}

test "leases that run out while the server is down cost nothing, and pause nothing" {
  with_server(() => {
    claims = claim_twelve()
    match each(0..3) {
      0 => send_sigterm()
      1 => kill()
      else => power_loss()
    }

    wait(3s)
    start([])
    expect report(claims[11], "success").text_at("error") == "lease_expired"
    wait(1s)
    for claimed in claims {
      (job, rows) = (show(claimed.text_at("id")), history(claimed.text_at("id")))
      expect job.text_at("state") == "waiting" and job.int_at("attempts_left") == 1
      expect time_at(job, "ready_at") == time_at(rows, "items.0.ended_at") + 10s
      expect rows.int_at("items.size") == 1 and rows.text_at("items.0.outcome") == "lease_expired"
      expect rows.json_at("items.0.trial") == "false" and rows.json_at("items.0.excused") == "true"
    }

    expect not is_paused("mail") and show_kind("mail").int_at("pauses") == 0
    late = report(claims[0], "success")
    expect late.status() == 409 and late.text_at("error") == "lease_expired"
  })
}

test "leases that ran out in downtime don't count toward a later pause" {
  with_server(() => {
    _ = claim_twelve()
    be_down_for(3s)
    wait(11s)
    for failures in 1..=10 {
      expect report(claim_job(["mail"]), "temporary_failure").text_at("state") == "parked"
      expect is_paused("mail") == (failures == 10)
    }
  })
}

test "leases that ran out in downtime don't wipe out the failures from before" {
  with_server(() => {
    for _ in 0..9 {
      _ = submit("mail")
      _ = report(claim_job(["mail"]), "permanent_failure")
    }

    _ = claim_twelve()
    be_down_for(3s)
    wait(11s)
    expect not is_paused("mail")
    _ = report(claim_job(["mail"]), "temporary_failure")
    expect is_paused("mail")
  })
}

test "a lease that still has time when the server starts is an ordinary one" {
  with_server(() => {
    id = submit("mail")
    _ = claim_job(["mail"], lease_seconds: 8)
    be_down_for(each(0s, 7s))
    wait(9s)
    expect show(id).int_at("attempts_left") == 4
    expect history(id).json_at("items.0.excused") == "false"
  })
}

test "a lease that outlasts one restart is excused if it runs out in the next" {
  with_server(() => {
    id = submit("mail")
    _ = claim_job(["mail"], lease_seconds: 8)
    for _ in 0..2 {
      be_down_for(4s)
      wait(1s)
    }

    expect show(id).int_at("attempts_left") == 5
    expect history(id).json_at("items.0.excused") == "true"
  })
}

test "a lease that runs out while the server opens its data is excused" {
  with_server(() => {
    id = submit("mail")
    _ = claim_job(["mail"], lease_seconds: 1)
    kill()
    set_disk_fault(:slow(200ms))
    start([])
    set_disk_fault(:ok)
    wait(10s)
    expect history(id).json_at("items.0.excused") == "true"
  })
}

test "a trial whose lease runs out while the server is down is a failed trial" {
  with_server(() => {
    pause("mail")
    id = submit("mail")
    move_clock(30s)
    _ = claim_job(["mail"], lease_seconds: 2)
    be_down_for(3s)
    wait(1s)
    kind = show_kind("mail")
    expect is_paused("mail") and not kind.contains("trial_job")
    expect time_at(kind, "next_trial_at") == time_at(history(id), "items.0.ended_at") + 30s
    expect show(id).int_at("attempts_left") == 5
  })
}

test "a clock that's set back to before the start doesn't pass for downtime" {
  with_server(() => {
    move_clock(-1h)
    id = submit("mail")
    _ = claim_job(["mail"], lease_seconds: 2)
    wait(5s)
    expect show(id).int_at("attempts_left") == 4
    expect history(id).json_at("items.0.excused") == "false"
  })
}

test "leases that run out while the disk refuses every write cost nothing, and pause nothing" {
  with_server(() => {
    claims = claim_twelve(lease_seconds: 60)
    set_disk_fault(:full)
    for claimed in claims { expect report(claimed, "success").status() == 507 }
    wait(2m)
    set_disk_fault(:ok)
    wait(2m)
    for claimed in claims {
      (job, rows) = (show(claimed.text_at("id")), history(claimed.text_at("id")))
      expect job.text_at("state") == "waiting" and job.int_at("attempts_left") == 1
      expect rows.int_at("items.size") == 1 and rows.text_at("items.0.outcome") == "lease_expired"
      expect rows.json_at("items.0.excused") == "true"
    }

    expect not is_paused("mail") and show_kind("mail").int_at("pauses") == 0
  })
}

test "leases that a frozen process or a clock set forward takes back late cost nothing" {
  with_server(() => {
    claims = claim_twelve()
    if each(false, true) { main_host().pause(40s) } else { move_clock(40s) }
    wait(45s)
    for claimed in claims {
      expect show(claimed.text_at("id")).int_at("attempts_left") == 1
    }

    expect show_kind("mail").int_at("counts.waiting") == 12 and not is_paused("mail")
  })
}

test "a trial that's taken back 40 seconds late is a failed trial" {
  with_server(() => {
    pause("mail")
    id = submit("mail")
    move_clock(30s)
    _ = claim_job(["mail"], lease_seconds: 2)
    move_clock(42s)
    wait(2s)
    kind = show_kind("mail")
    expect is_paused("mail") and kind.int_at("pauses") == 1 and not kind.contains("trial_job")
    expect time_at(kind, "next_trial_at") == time_at(history(id), "items.0.ended_at") + 30s
    expect show(id).int_at("attempts_left") == 5
  })
}
