// Scenes about which job each trial goes to.
import server/scenarios { kill, move_clock, start, wait }
import ./clients {
  claim_job, history, is_paused, park, pause, report, revive, show, submit, submit_mail,
  with_server,
}

with scenarios

test "a good job doesn't wait behind a backlog of hopeless ones" {
  with_server(() => {
    var mail = submit_mail(100)
    mail.fail_ten(1)
    mail.ids.push(submit("mail", priority: 0))
    _ = report(mail.expect_trial(101), "success")
    expect not is_paused("mail")
    _ = mail.expect_claim(11)
  })
}

type FirstTrial = is_reported | is_followed_by_restart | runs_out | runs_out_in_downtime

test "trials take turns between the newest job and the oldest, however the first ends" {
  with_server(() => {
    mail = submit_mail(100)
    mail.fail_ten(1)
    first = mail.expect_trial(100, lease_seconds: 2)
    match each(FirstTrial.all) {
      :is_reported => _ = report(first, "temporary_failure")
      :is_followed_by_restart => {
        _ = report(first, "temporary_failure")
        kill()
        start([])
      }
      :runs_out => wait(3s)
      :runs_out_in_downtime => {
        kill()
        wait(3s)
        start([])
        wait(1s)
      }
    }

    for number in [11, 99, 12] { _ = report(mail.expect_trial(number), "temporary_failure") }
    for number in [100, 11, 99, 12] { expect show(mail.id(number)).int_at("attempts_left") == 5 }
  })
}

test "an odd trial with no untried job goes to the oldest, and still takes its number" {
  with_server(() => {
    var mail = submit_mail(10)
    mail.fail_ten(1)
    _ = report(mail.expect_trial(1), "temporary_failure")
    mail.ids.push(submit("mail"))
    _ = report(mail.expect_trial(2), "temporary_failure")
    _ = mail.expect_trial(11)
  })
}

test "each pause's first trial goes to the newest job" {
  with_server(() => {
    mail = submit_mail(30)
    mail.fail_ten(1, "permanent_failure")
    _ = report(mail.expect_trial(30), "success")
    mail.fail_ten(11, "permanent_failure")
    _ = mail.expect_trial(29)
  })
}

test "a job that ran before it was revived doesn't get a trial as an untried one" {
  with_server(() => {
    pause("mail")
    mail = submit_mail(3)
    _ = report(mail.expect_trial(3), "permanent_failure")
    _ = revive(mail.id(3))
    _ = report(mail.expect_trial(1), "temporary_failure")
    _ = mail.expect_trial(2)
  })
}

test "a job that was parked before it ever ran is untried, and goes by when it was submitted" {
  with_server(() => {
    mail = submit_mail(13)
    for number in [12, 13] {
      _ = park(mail.id(number))
      expect history(mail.id(number)).int_at("items.size") == 0
    }

    mail.fail_ten(1)
    _ = revive(mail.id(13))
    move_clock(1s)
    _ = revive(mail.id(12))
    _ = mail.expect_trial(13)
  })
}

test "a revival doesn't make an untried job the newest" {
  with_server(() => {
    pause("mail")
    mail = submit_mail(3)
    _ = park(mail.id(2))
    move_clock(1s)
    _ = revive(mail.id(2))
    _ = mail.expect_trial(3)
  })
}

test "a claim that gets no trial takes no number" {
  with_server(() => {
    pause("mail")
    move_clock(30s)
    expect claim_job(["mail"]).status() == 204
    mail = submit_mail(2)
    urgent = submit("video", priority: 100)
    expect claim_job(["mail", "video"]).text_at("id") == urgent
    _ = mail.expect_trial(2)
  })
}

test "a trial keeps its kind's place in line, though its job is newer and less urgent" {
  with_server(() => {
    pause("mail")
    _ = submit("mail")
    move_clock(31s)
    _ = submit("video")
    move_clock(1s)
    newest = submit("mail", priority: 0)
    expect claim_job(["video", "mail"]).text_at("id") == newest
  })
}

test "a job that was submitted while the clock was fast isn't a trial before its time" {
  with_server(() => {
    pause("mail")
    mail = submit_mail(2)
    move_clock(24h)
    _ = submit("mail")
    move_clock(-24h)
    _ = mail.expect_trial(2)
  })
}
