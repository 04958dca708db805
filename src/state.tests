// These tests break each rule in `State.rules` on purpose. The routes never do, so nothing else
// would notice if a rule were weakened or removed.

const start = Moment.epoch()

const waiting_job = Job {
  kind: "mail",
  priority: 50,
  max_attempts: 5,
  producer: "shop",
  submitted_at: start,
  status: :waiting(start),
}

// Returns a State that has just this job, under the id "a".
fn state_with(job: Job) -> State {
  var state = State {}, kind = Kind { submitted: 1 }
  kind.counts.add(job.stage(), 1)
  state.kinds.insert("mail", kind)
  state.jobs.insert("a", job)
  state.payloads.insert("a", "1")
  state
}

// Returns the name of the first rule that the edit breaks, or "" if it breaks none.
fn broken_by(before: State, make_edit: fn(edit State)) -> Text {
  var after = copy before, tx = saved_state.fake_tx("", start)
  make_edit(edit after)
  saved_state.run_rules(before, after, edit tx)
  if tx.broken_rule is some(rule) { "{rule.text()}" } else { "" }
}

test "no job is lost" {
  expect broken_by(state_with(waiting_job), state => state.jobs.remove("a")) == "no job is lost"
}

test "a payload never changes" {
  expect broken_by(state_with(waiting_job), state => state.payloads.put("a", "2"))
    == "a payload never changes"
}

test "every submitted job is counted exactly once" {
  before = state_with(waiting_job)
  rule = "every submitted job is counted exactly once"
  stage = each(Stage.all)
  expect broken_by(before, state => state.jobs.insert("b", waiting_job)) == rule
  expect broken_by(before, state => {
    _ = state.kinds.update("mail", kind => kind.counts.add(stage, 1))
  }) == rule

  expect broken_by(before, state => {
    _ = state.kinds.update("mail", kind => { kind.submitted += 1 })
  }) == rule
}
