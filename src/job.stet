// One job, and the steps of its life.

pub type KindName = Text
  where is_kind_name(it), "must be 1 to 100 letters, digits or any of _-.:, and start with a letter"

// A kind's name is also a part of a path, so it has nothing that would need escaping.
fn is_kind_name(name: Str) -> Bool {
  name.size <= 100
    and name.get(0) is some(first)
    and first.is_letter()
    and name.bytes.all(byte => byte.is_letter() or byte.is_digit() or "_-.:".has(byte))
}

pub type Priority = Int where 0 <= it <= 100  // A higher one goes first.
pub type MaxAttempts = Int where 1 <= it <= 100

// The four ways in which a job is counted.
pub type Stage = waiting | running | done | parked

pub type Status = waiting(ready_at: Moment)

pub data Job {
  kind: KindName,
  priority: Priority,
  max_attempts: MaxAttempts,
  producer: Text,
  submitted_at: Moment,
  status: Status,
}

pub fn Job.stage(self) -> Stage {
  match @status {
    :waiting(_) => :waiting
  }
}
