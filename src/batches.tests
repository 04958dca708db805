import json
import random
import ./job { Outcome }
import ./queue { NewJob, Report, ServerStart }

const start = Moment.epoch()
const server = ServerStart { at: start }

fn add_job(edit state: State, id: Str, producer: Str, now: Moment) {
  new = NewJob { kind: "mail", payload: json.encode_raw(1), max_attempts: 2 }
  _ = queue.submit(edit state, id, new, producer, now)
}

// The jobs' times of submission have ties, and aren't in the order of their ids.
fn mixed_jobs(edit rng: random.Rng) -> State {
  var state = State {}, now = start + 1h
  for number in 0..60 {
    id = number.zero_pad(2)
    add_job(edit state, id, ["shop", "shop2", "blog"][rng.below(3)], start + 1s * rng.below(8))
    for attempt in 1..=rng.below(4) {
      now += 1h  // so that no failure is recent, and the kind is never paused
      if state.jobs.get(id)?.stage() == :parked { _ = queue.revive(edit state, id, now) }
      _ = queue.start(edit state, id, "wes", now, 1s, server)
      outcome = if rng.below(4) == 0 { Outcome.permanent_failure } else { :temporary_failure }
      _ = queue.report(edit state, id, Report { worker: "wes", attempt, outcome }, now)
    }

    if state.jobs.get(id)?.stage() == :waiting and rng.below(3) == 0 {
      _ = queue.park(edit state, id, now)
    }
  }

  state
}

fn any_filter(edit rng: random.Rng) -> Filter {
  var filter = Filter {}
  if rng.below(3) == 0 { filter.producer = ["shop", "blog", "sho", ""][rng.below(4)] }
  if rng.below(3) == 0 { filter.submitted_from = start + 1s * rng.below(9) }
  if rng.below(3) == 0 { filter.submitted_before = start + 1s * rng.below(9) }
  if rng.below(3) == 0 { filter.min_attempts = AttemptCount(rng.below(5)) }
  if rng.below(3) == 0 { filter.parked_for = ParkedFor.all[rng.below(3)] }
  filter
}

test "the index finds the same jobs as a plain search, in the same order" {
  var rng = random.new(each(0..10))
  state = mixed_jobs(edit rng)
  for _ in 0..100 {
    (filter, stage) = (any_filter(edit rng), [Stage.waiting, :parked][rng.below(2)])
    rows = state.jobs.all().to_list().filter(((_, job)) => {
      job.stage() == stage
        and job.producer == (filter.producer else job.producer)
        and job.submitted_at >= (filter.submitted_from else start)
        and job.submitted_at < (filter.submitted_before else start + 1h)
        and job.attempts >= (filter.min_attempts else 0)
        and (filter.parked_for.map(reason => job.status == :parked(reason)) else true)
    })

    ids = rows.sorted_by(((_, job)) => job.submitted_at).map(row => row.0)
    limit = [1, 5, 100][rng.below(3)]
    expect earliest_matches(state, "mail", stage, filter, limit) == ids.first_items(limit)
  }
}

test "there are more only if a thousand and one match" {
  var state = State {}
  count = each(1_000, 1_001)
  for number in 0..count { add_job(edit state, number.zero_pad(4), "shop", start) }
  for action in Action.all {
    expect apply(edit state, action, "mail", Filter {}, start)
      == Batch { changed: 1_000, more: count == 1_001 }
    if count == 1_001 {
      expect apply(edit state, action, "mail", Filter {}, start).changed == 1
    }
  }
}
