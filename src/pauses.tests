// Scenes about a kind that's paused.
import tasks
import server/scenarios { move_clock, power_loss, start, wait }
import ./clients {
  claim_job, history, is_paused, pause, report, revive, show, show_kind, submit, with_server,
}

with scenarios

test "a paused kind keeps its jobs waiting until a trial succeeds, and other kinds go on" {
  with_server(() => {
    pause("mail")
    ids = [submit("mail"), submit("mail"), submit("mail"), submit("video")]
    expect claim_job(["mail", "video"]).text_at("id") == ids[3]
    expect claim_job(["mail"]).status() == 204

    move_clock(30s)
    trial = claim_job(["mail"])
    expect trial.json_at("lease.trial") == "true" and claim_job(["mail"]).status() == 204
    expect show_kind("mail").text_at("trial_job") == ids[2]

    _ = report(trial, "success")
    expect not is_paused("mail")
    for _ in 0..2 { expect claim_job(["mail"]).json_at("lease.trial") == "false" }
  })
}

test "a job on its last attempt outlasts a long outage, even as the trial" {
  with_server(() => {
    pause("mail")
    id = submit("mail", max_attempts: 1)
    for _ in 0..5 {
      move_clock(6h)
      job = report(claim_job(["mail"]), "temporary_failure")
      expect job.text_at("state") == "waiting" and job.int_at("attempts_left") == 1
    }

    expect history(id).json_at("items.4.trial") == "true"
    expect history(id).json_at("items.4.excused") == "true" and is_paused("mail")
  })
}

test "jobs that were running when the pause began lose nothing, and don't end it" {
  with_server(() => {
    for _ in 0..3 { _ = submit("mail", max_attempts: 1) }
    early = List.filled_by(3, _ => claim_job(["mail"]))
    pause("mail")
    expect report(early[0], "success").text_at("state") == "done" and is_paused("mail")
    expect report(early[1], "temporary_failure").int_at("attempts_left") == 1

    move_clock(30s)
    _ = report(claim_job(["mail"]), "success")
    expect not is_paused("mail")
    expect report(early[2], "temporary_failure").int_at("attempts_left") == 1
  })
}

test "when several workers want the trial, one gets it" {
  with_server(() => {
    pause("mail")
    for _ in 0..3 { _ = submit("mail") }
    move_clock(30s)
    statuses = simulate(only: [], () => tasks.map_index(3, _ => claim_job(["mail"]).status()))
    expect statuses.sorted() == [200, 204, 204]
  })
}

test "a trial outlasts a power failure, and another follows if its worker vanishes" {
  with_server(() => {
    pause("mail")
    ids = [submit("mail"), submit("mail")]
    move_clock(30s)
    lost = claim_job(["mail"], lease_seconds: 20)
    power_loss()
    start([])
    expect claim_job(["mail"]).status() == 204

    wait(21s)
    expect report(lost, "success").status() == 409 and is_paused("mail")
    expect show(ids[1]).int_at("attempts_left") == 5 and claim_job(["mail"]).status() == 204
    move_clock(30s)
    expect claim_job(["mail"]).text_at("id") == ids[0]
  })
}

test "an urgent job that always fails can't keep its kind paused" {
  with_server(() => {
    pause("mail")
    good = submit("mail", priority: 0)
    hopeless = submit("mail", priority: 100)
    move_clock(30s)
    expect report(claim_job(["mail"]), "temporary_failure").text_at("id") == hopeless
    move_clock(30s)
    expect report(claim_job(["mail"]), "success").text_at("id") == good
    expect not is_paused("mail")
  })
}

test "slow trials don't keep a worker from a healthy kind" {
  with_server(() => {
    for kind in ["mail", "fax"] {
      pause(kind)
      _ = submit(kind)
    }

    move_clock(30s)
    video = submit("video")
    for _ in 0..2 {
      trial = claim_job(["mail", "fax", "video"])
      move_clock(1m)
      _ = report(trial, "temporary_failure")
    }

    expect claim_job(["mail", "fax", "video"]).text_at("id") == video
  })
}

test "a trial's permanent failure parks its job, which waits out the pause if it's revived" {
  with_server(() => {
    pause("mail")
    id = submit("mail")
    move_clock(30s)
    expect report(claim_job(["mail"]), "permanent_failure").text_at("state") == "parked"
    expect revive(id).text_at("state") == "waiting" and claim_job(["mail"]).status() == 204
  })
}

test "a clock that's set back makes a pause longer, and costs no attempt" {
  with_server(() => {
    pause("mail")
    _ = submit("mail")
    move_clock(30s - 1h)
    expect claim_job(["mail"]).status() == 204
    move_clock(1h)
    trial = claim_job(["mail"])
    expect trial.json_at("lease.trial") == "true" and trial.int_at("attempts_left") == 5
  })
}
