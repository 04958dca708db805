// Breaks each rule in jobs.stet.
import ../job { Job, Lease, Stage }
import ../state { State }
import ./fixtures {
  broken_by, broken_by_new, broken_by_step, charged_job, done_job, lease, new_job, running_job,
  start, state_with, step_rule, waiting_job,
}

test "no job is lost" {
  expect broken_by(state_with(waiting_job), state => state.jobs.remove("a")) == "no job is lost"
}

test "a payload never changes" {
  expect broken_by(state_with(waiting_job), state => state.payloads.put("a", "2"))
    == "a payload never changes"
}

test "a job and its payload are saved together" {
  rule = "a job and its payload are saved together"
  expect broken_by_new(new_job) == ""
  expect broken_by(State {}, "shop", state => state.jobs.insert("a", new_job)) == rule
  expect broken_by(State {}, "shop", state => state.payloads.insert("a", "1")) == rule
}

test "a job keeps the terms that its producer gave it" {
  rule = "a job keeps the terms that its producer gave it"
  expect broken_by_new(Job { ..new_job, producer: "blog" }) == rule
  expect broken_by_new(Job { ..new_job, submitted_at: start + 1ms }) == rule
  for altered in [
    Job { ..running_job, kind: "video" },
    Job { ..running_job, priority: 51 },
    Job { ..running_job, max_attempts: 6 },
    Job { ..running_job, producer: "blog" },
    Job { ..running_job, submitted_at: start + 1ms },
  ] {
    expect broken_by_step(waiting_job, altered) == rule
  }

  keyed_job = Job { ..waiting_job, unique_key: "a" }
  expect broken_by_step(keyed_job, Job { ..running_job, unique_key: "a" }) == ""
  expect broken_by_step(keyed_job, Job { ..running_job, unique_key: "b" }) == rule
  expect broken_by_step(keyed_job, running_job) == rule
  expect broken_by_step(waiting_job, Job { ..running_job, unique_key: "a" }) == rule
}

test "a chore that's already waiting isn't queued again" {
  job = Job { ..new_job, unique_key: "a" }
  for (other, is_match) in [
    (job, true),
    (Job { ..charged_job, unique_key: "a" }, true),
    (Job { ..running_job, unique_key: "a" }, false),
    (Job { ..job, unique_key: "b" }, false),
    (Job { ..job, producer: "blog" }, false),
  ] {
    expect broken_by(state_with(other), "shop", state => {
      state.jobs.insert("b", job)
      state.payloads.insert("b", "1")
      _ = state.kinds.update("mail", kind => {
        kind.submitted += 1
        kind.counts.waiting += 1
      })
    }) == if is_match { "a chore that's already waiting isn't queued again" } else { "" }
  }
}

test "every submitted job is counted exactly once" {
  before = state_with(waiting_job)
  rule = "every submitted job is counted exactly once"
  stage = each(Stage.all)
  expect broken_by(before, "shop", state => {
    state.jobs.insert("b", new_job)
    state.payloads.insert("b", "1")
  }) == rule

  expect broken_by(before, state => {
    _ = state.kinds.update("mail", kind => kind.counts.add(stage, 1))
  }) == rule

  expect broken_by(before, state => {
    _ = state.kinds.update("mail", kind => { kind.submitted += 1 })
  }) == rule
}

test "a job starts only when it's ready, and only once" {
  expect broken_by_step(waiting_job, running_job) == ""
  expect broken_by_step(Job { ..waiting_job, status: :waiting(start + 1ms) }, running_job)
    == step_rule
  expect broken_by_step(waiting_job, Job { ..running_job, attempts: 0 }) == step_rule

  stolen = Job { ..running_job, status: :running(Lease { ..lease, worker: "wanda" }), attempts: 2 }
  expect broken_by_step(running_job, stolen) == step_rule
}

test "a job's attempts are numbered from 1, with no gaps" {
  expect broken_by_new(Job { ..new_job, attempts: 1 }) == step_rule
  expect broken_by_step(running_job, Job { ..done_job, attempts: each(0, 2) }) == step_rule
}

test "a job that's done never runs again, and one that never ran isn't done" {
  expect broken_by_step(running_job, done_job) == ""
  expect broken_by_step(done_job, Job { ..running_job, attempts: 2 }) == step_rule
  expect broken_by_step(done_job, Job { ..waiting_job, attempts: 1 }) == step_rule
  expect broken_by_step(waiting_job, Job { ..waiting_job, status: :done }) == step_rule
}
