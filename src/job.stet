// One job, and the steps of its life.
import ./circuit { Permit }

pub type KindName = Text
  where is_kind_name(it), "must be 1 to 100 letters, digits or any of _-.:, and start with a letter"

// A kind's name is also a part of a path, so it has nothing that would need escaping.
fn is_kind_name(name: Str) -> Bool {
  name.size <= 100
    and name.get(0) is some(first)
    and first.is_letter()
    and name.bytes.all(byte => byte.is_letter() or byte.is_digit() or "_-.:".has(byte))
}

pub const top_priority = 100

pub type Priority = Int where 0 <= it <= top_priority
pub type MaxAttempts = Int where 1 <= it <= 100

// A producer's name for a chore, such as "reindex product 7".
pub type UniqueKey = Text where 1 <= it.size <= 200, "must be 1 to 200 bytes"

// The four ways in which a job is counted.
pub type Stage = waiting | running | done | parked

// A worker's right to run a job, for one attempt.
pub data Lease {
  worker: Text,
  started_at: Moment,
  ends_at: Moment,
  permit: Permit,
  server_started_at: Moment? = none,  // when the server that granted it had started
  holds: Int = 0,                     // how many times an operator had held its kind by then
}

// Returns whether the lease's time was already up when the server last started. One that was
// granted since then doesn't count, though it can end at an earlier date if the clock has been set
// back.
pub fn Lease.ran_out_in_downtime(self, server_started_at: Moment?) -> Bool {
  started_at = server_started_at else return false
  @ends_at <= started_at and @server_started_at != started_at
}

// The server takes a lease back as soon as it has run out. If it's this late, then whatever stopped
// it, such as a failing disk, may also have kept the worker's report from being taken.
const excusable_lateness = 30s

pub fn Lease.ran_out_long_ago(self, now: Moment) -> Bool { now - @ends_at >= excusable_lateness }

pub type Outcome = success | temporary_failure | permanent_failure | lease_expired | stopped
pub type ParkedFor = too_many_failures | permanent_failure | operator

pub type Status = waiting(ready_at: Moment) | running(Lease) | done | parked(ParkedFor)

pub data Job {
  kind: KindName,
  priority: Priority,
  max_attempts: MaxAttempts,
  producer: Text,
  submitted_at: Moment,
  status: Status,
  attempts: Int = 0,  // how many have been started, which is also the number of the latest
  attempts_left: Int,
  unique_key: UniqueKey? = none,
} where 0 <= attempts_left <= max_attempts and (attempts_left > 0 or status is :parked(_))

// An attempt that has ended.
pub data Attempt {
  lease: Lease,
  ended_at: Moment,
  outcome: Outcome,
  message: Text?,
  is_excused: Bool,
}

pub fn Job.stage(self) -> Stage {
  match @status {
    :waiting(_) => :waiting
    :running(_) => :running
    :done => :done
    :parked(_) => :parked
  }
}

// What an operator can pick jobs by, besides when they were submitted. It's a part of an index's
// key, which can't have a case or an optional. So ask `is_parked_for`, and don't read that field.
pub data Traits is Ordered { producer: Text, attempts: Int, parked_for: Text }

pub fn Traits.is_parked_for(self, reason: ParkedFor) -> Bool { @parked_for == reason.name }

pub fn Job.traits(self) -> Traits {
  parked_for = if @status is :parked(reason) { reason.name } else { "" }
  Traits { producer: @producer, attempts: @attempts, parked_for }
}

pub fn Job.is_trial(self) -> Bool { @status is :running(lease) and lease.permit == :trial }

pub fn Job.is_ready(self, now: Moment) -> Bool { @status is :waiting(ready_at) and ready_at <= now }

pub fn Job.start(edit self, take lease: Lease) {
  require @is_ready(lease.started_at)

  @attempts += 1
  @status = :running(lease)
}

// Returns the job as it is once its attempt has ended. Only a failure that isn't excused uses up
// an attempt.
pub fn Job.after_attempt(self, outcome: Outcome, is_excused: Bool, now: Moment) -> Job {
  require @status is :running(_)

  spec may_retry = outcome is :temporary_failure | :lease_expired
  claim (result.status == :done) == (outcome == :success)
  claim if outcome == :permanent_failure { result.status == :parked(:permanent_failure) }
  claim if outcome == :stopped { result.status == :parked(:operator) }
  claim result.attempts_left
    == @attempts_left - if outcome != :success and not is_excused { 1 } else { 0 }
  claim if may_retry and result.attempts_left == 0 { result.status == :parked(:too_many_failures) }
  claim if may_retry and result.attempts_left > 0 {
    result.status == :waiting(now + retry_delay(@max_attempts - @attempts_left))
  }

  // An outage alone never parks a job.
  claim if may_retry and is_excused { result.status is :waiting(_) }

  attempts_left = if outcome == :success or is_excused {
    @attempts_left
  } else {
    @attempts_left - 1
  }

  status: Status = match outcome {
    :success => :done
    :permanent_failure => :parked(:permanent_failure)
    :stopped => :parked(:operator)
    :temporary_failure | :lease_expired if attempts_left == 0 => :parked(:too_many_failures)
    :temporary_failure | :lease_expired =>
      :waiting(now + retry_delay(@max_attempts - @attempts_left))
  }

  Job { ..self, status, attempts_left }
}

// Returns a parked job as it is once an operator has given it all of its attempts again.
pub fn Job.revived(self, now: Moment) -> Job {
  require @status is :parked(_)

  Job { ..self, status: :waiting(now), attempts_left: @max_attempts }
}

const first_delay = 10s
const longest_delay = 1h
const doublings_to_longest = 9

fn retry_delay(earlier_failures: Size) -> Duration {
  // A failing job is neither retried at once nor forgotten.
  claim 10s <= result <= 1h

  if earlier_failures >= doublings_to_longest { return longest_delay }
  first_delay * (1 << earlier_failures)
}

pub proof fn delays_double(earlier_failures: Size) {
  require earlier_failures < 100
  claim retry_delay(0) == 10s
  claim retry_delay(earlier_failures + 1) == min(retry_delay(earlier_failures) * 2, 1h)
}
