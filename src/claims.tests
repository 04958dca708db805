// Scenes about what a worker may claim, and which job it gets.
import server/scenarios
import ./clients { claim_job, report, submit, totals, with_server }

with scenarios

test "jobs go out by priority and then by age, across the kinds that a worker asks for" {
  with_server(() => {
    low = submit("mail", 0)
    older = submit("thumbnail", 50)
    newer = submit("mail", 50)
    _ = submit("mail.bulk", 100)
    high = submit("mail", 100)
    for id in [high, older, newer, low] {
      job = claim_job(["mail", "video", "thumbnail"])
      expect job.text_at("id") == id and job.text_at("payload") == "chore"
      expect job.text_at("state") == "running" and job.int_at("lease.attempt") == 1
    }

    expect claim_job(["mail", "video", "thumbnail"]).status() == 204
    expect totals().json_at("counts") == `{"waiting":1,"running":4,"done":0,"parked":0}`
  })
}

test "delayed jobs don't hold up a less urgent one" {
  with_server(() => {
    for priority in [100, 99, 1] {
      _ = submit("mail", priority)
      _ = report(claim_job(["mail"]), "temporary_failure")
    }

    low = submit("mail", 0)
    expect claim_job(["mail"]).text_at("id") == low
    expect claim_job(["mail"]).status() == 204
  })
}

test "a claim has to name a kind and a sensible lease" {
  with_server(() => {
    _ = submit("mail")
    expect claim_job([]).status() == 400
    expect claim_job(List.filled(101, "video")).status() == 400
    expect claim_job(["mail"], 0).status() == 400 and claim_job(["mail"], 86_401).status() == 400
    expect claim_job(["mail"], 86_400).status() == 200
  })
}
