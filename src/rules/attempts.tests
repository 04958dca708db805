// Breaks each rule in attempts.stet.
import ../job { Job }
import ./fixtures {
  attempts_rule, broken_by_new, broken_by_step, charged_job, done_job, new_job, paused, reopened,
  running_job, start, waiting_job,
}

test "a failure outside a pause costs exactly one attempt, and a success costs none" {
  for attempts_left in [1, 3, 4] {
    expect broken_by_step(running_job, Job { ..charged_job, attempts_left }) == attempts_rule
  }

  expect broken_by_step(running_job, Job { ..done_job, attempts_left: 2 }) == attempts_rule
}

test "a new or a revived job has all of its attempts, and no other job gains any" {
  expect broken_by_new(Job { ..new_job, attempts_left: 4 }) == attempts_rule
  expect broken_by_step(waiting_job, Job { ..running_job, attempts_left: 4 }) == attempts_rule
  expect broken_by_step(running_job, Job { ..charged_job, attempts_left: 4 }, paused)
    == attempts_rule

  parked_job = Job { ..running_job, status: :parked(:permanent_failure) }
  expect broken_by_step(parked_job, Job { ..new_job, attempts: 1 }) == ""
  expect broken_by_step(parked_job, Job { ..waiting_job, attempts: 1 }) == attempts_rule
}

test "a job with attempts left hasn't failed too often" {
  rule = "a job with attempts left hasn't failed too often"
  given_up = Job { ..running_job, status: :parked(:too_many_failures) }
  expect broken_by_step(running_job, given_up, each(paused, reopened)) == rule
  expect broken_by_step(running_job, Job { ..given_up, attempts_left: 2 }) == rule
}

test "a job that keeps failing waits longer each time" {
  retried = Job {
    ..charged_job,
    status: :waiting(start + each(0s, 20s, 40s - 1ms, 40s + 1ms, 80s)),
  }

  expect broken_by_step(running_job, retried) == "a job that keeps failing waits longer each time"
}
