// What's true of the whole store between changes. The rules in rules/ each look at the rows of
// one change, and this is what they add up to. None of it runs: a new store is proved to be sound,
// and the last line of `State.rules` proves that every change leaves it so.
import ./job { Job, Stage }
import ./kind { Kind }
import ./state { State }

pub spec fn is_sound(state: State) -> Bool {
  jobs_are_whole(state)
    and trials_are_named(state)
    and histories_are_whole(state)
    and successes_are_final(state)
    and counts_are_right(state)
}

pub proof fn new_store_is_sound() { claim is_sound(State {}) }

spec fn jobs_are_whole(state: State) -> Bool {
  every id: Text {
    if state.jobs.row(id) is some(job) {
      state.payloads.row(id) is not none and state.kinds.row(job.kind) is not none
    }
  }
}

// The second half means that no kind waits for a trial that isn't running.
spec fn trials_are_named(state: State) -> Bool {
  (every id: Text {
    if state.jobs.row(id) is some(job) and job.is_trial() {
      state.kinds.row(job.kind)?.circuit.mode is some(:on_trial(named)) and named == id
    }
  })
    and (every name: Text {
      if state.kinds.row(name)?.circuit.mode is some(:on_trial(id)) {
        state.jobs.row(id) is some(job) and job.kind == name and job.is_trial()
      }
    })
}

pub proof fn no_kind_has_two_trials(state: State, id: Text, other_id: Text) {
  require is_sound(state)
  claim if state.jobs.row(id) is some(job) and state.jobs.row(other_id) is some(other) {
    if job.is_trial() and other.is_trial() and job.kind == other.kind { id == other_id }
  }
}

// A job's history has a row for each attempt that has ended, numbered from 1, and no others.
spec fn histories_are_whole(state: State) -> Bool {
  (every id: Text {
    if state.jobs.row(id) is some(job) {
      ended_attempts(job) >= if job.status == :done { 1 } else { 0 }
    }
  })
    and (every key: (Text, Int) {
      (state.history.row(key) is not none)
        == (state.jobs.row(key.0) is some(job) and 1 <= key.1 <= ended_attempts(job))
    })
}

spec fn ended_attempts(job: Job) -> Int {
  if job.status is :running(_) { job.attempts - 1 } else { job.attempts }
}

// No attempt follows one that succeeded, and no job is done without one.
spec fn successes_are_final(state: State) -> Bool {
  every id: Text, number: Int {
    if state.history.row((id, number)) is some(attempt) and state.jobs.row(id) is some(job) {
      (attempt.outcome == :success) == (job.status == :done and number == job.attempts)
    }
  }
}

spec fn counts_are_right(state: State) -> Bool {
  every name: Text {
    kind = state.kinds.row(name) else Kind {}
    kind.counts.waiting == jobs_in(state, name, :waiting)
      and kind.counts.running == jobs_in(state, name, :running)
      and kind.counts.done == jobs_in(state, name, :done)
      and kind.counts.parked == jobs_in(state, name, :parked)
      and kind.submitted
        == kind.counts.waiting + kind.counts.running + kind.counts.done + kind.counts.parked
  }
}

spec fn jobs_in(state: State, kind_name: Text, stage: Stage) -> Int {
  state.jobs.sum(job => if job.kind == kind_name and job.stage() == stage { 1 } else { 0 })
}
