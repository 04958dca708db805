// A circuit breaker for one kind of job. It decides when the kind is paused, when a trial job may
// go out, and when the kind has recovered.

// A kind is judged by its last 20 attempts that ended in the past hour, if there are at least 10.
const most_samples = 20
const fewest_samples = 10
const sample_lifetime = 1h

const time_between_trials = 30s

pub data Sample { ended_at: Moment, has_failed: Bool }

pub type Mode = active(recent: List<Sample>) | paused(trial_at: Moment) | on_trial(job_id: Text)

// The terms on which an attempt began. An ordinary one remembers how many pauses there had been, so
// that it can tell whether another began while it ran.
pub type Permit = ordinary(pauses: Int) | trial

pub data Circuit {
  mode: Mode = :active([]),
  pauses: Int = 0,
  // how many have gone out in the latest pause, which is also the last one's number
  trials: Int = 0,
}

// Returns none if no attempt may begin now.
pub fn Circuit.permit(self, now: Moment) -> Permit? {
  match @mode {
    :active(_) => :ordinary(@pauses)
    :paused(trial_at) if trial_at <= now => :trial
    :paused(_) | :on_trial(_) => none
  }
}

pub fn Circuit.begin_attempt(edit self, job_id: Str, now: Moment) -> Permit {
  permit = @permit(now) else panic("a job is only picked from a kind that permits it")
  if permit == :trial {
    @mode = :on_trial(job_id)
    @trials += 1
  }

  permit
}

// Returns whether the kind has been paused at any time since it gave this permit.
pub fn Circuit.was_paused_during(self, permit: Permit) -> Bool {
  @mode is not :active(_) or permit != :ordinary(@pauses)
}

pub fn Circuit.end_attempt(edit self, permit: Permit, has_failed: Bool, now: Moment) {
  // A pause ends when a trial succeeds, and in no other way.
  claim if old @mode is not :active(_) {
    (@mode is :active(_)) == (permit == :trial and not has_failed)
  }

  // Work that goes well never pauses a kind, and a pause always has a time for its next trial.
  claim if old @mode is :active(_) and not has_failed { @mode is :active(_) }
  claim if @mode != old @mode and @mode is not :active(_) { @mode == :paused(now + 30s) }

  // An attempt that overlapped no pause is judged with those before it, by README.md's numbers.
  claim if old @mode is :active(earlier) and permit == :ordinary(old @pauses) {
    others = earlier.last_items(19).filter(sample => now - sample.ended_at < 1h)
    failures = others.count(sample => sample.has_failed) + 1
    if has_failed and others.size >= 9 and failures > others.size + 1 - failures {
      @mode is :paused(_)
    } else {
      @mode is :active(kept) and kept == others + [Sample { ended_at: now, has_failed }]
    }
  }

  // Failures from before a pause, or during it, can never start the next one.
  claim if permit == :trial and not has_failed { @mode == :active([]) }
  claim if permit is :ordinary(pauses_then) and pauses_then != old @pauses { self == old self }

  if permit == :trial {
    if @mode is not :on_trial(_) {
      panic("a kind is on trial for as long as its trial job runs")
    }

    @mode = if has_failed { :paused(now + time_between_trials) } else { :active([]) }
    return
  }

  // One that began before a pause says nothing about whether the kind has recovered since.
  if @was_paused_during(permit) { return }
  :active(earlier) = @mode else panic("every attempt that ends in a pause has overlapped it")
  recent = with_sample(earlier, Sample { ended_at: now, has_failed })
  if has_failed and mostly_failed(recent) {
    @mode = :paused(now + time_between_trials)
    @pauses += 1
    @trials = 0
  } else {
    @mode = :active(recent)
  }
}

fn with_sample(earlier: [Sample], latest: Sample) -> List<Sample> {
  kept = earlier.last_items(most_samples - 1)
  kept.filter(sample => latest.ended_at - sample.ended_at < sample_lifetime) + [latest]
}

fn mostly_failed(recent: [Sample]) -> Bool {
  recent.size >= fewest_samples and recent.count(sample => sample.has_failed) * 2 > recent.size
}
