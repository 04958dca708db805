// One job, and the steps of its life.

pub type KindName = Text
  where is_kind_name(it), "must be 1 to 100 letters, digits or any of _-.:, and start with a letter"

// A kind's name is also a part of a path, so it has nothing that would need escaping.
fn is_kind_name(name: Str) -> Bool {
  name.size <= 100
    and name.get(0) is some(first)
    and first.is_letter()
    and name.bytes.all(byte => byte.is_letter() or byte.is_digit() or "_-.:".has(byte))
}

pub const top_priority = 100

pub type Priority = Int where 0 <= it <= top_priority
pub type MaxAttempts = Int where 1 <= it <= 100

// The four ways in which a job is counted.
pub type Stage = waiting | running | done | parked

// A worker's hold on a job, for one attempt.
pub data Lease { worker: Text, started_at: Moment, ends_at: Moment }

pub type Status = waiting(ready_at: Moment) | running(Lease)

pub data Job {
  kind: KindName,
  priority: Priority,
  max_attempts: MaxAttempts,
  producer: Text,
  submitted_at: Moment,
  status: Status,
  attempts: Int = 0,  // how many have been started, which is also the number of the latest
}

pub fn Job.stage(self) -> Stage {
  match @status {
    :waiting(_) => :waiting
    :running(_) => :running
  }
}

pub fn Job.is_ready(self, now: Moment) -> Bool { @status is :waiting(ready_at) and ready_at <= now }

pub fn Job.start(edit self, take lease: Lease) {
  require @is_ready(lease.started_at)

  @attempts += 1
  @status = :running(lease)
}
