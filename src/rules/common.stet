// The patterns that several subjects' rules share.
part of state

// Returns whether `rule(was, job)` is true of every job that was edited, and not added or removed.
inline fn all_job_edits(before: State, after: State, rule: fn(Job, Job) -> Bool) -> Bool {
  after.jobs.all_changes(before.jobs, (_, old_job, new_job) => {
    was = old_job else return true
    job = new_job else return true
    rule(was, job)
  })
}

// Returns whether each edit of a job that had this excuse counts against neither it nor its kind.
inline fn is_free_for_both(before: State, after: State, has_excuse: fn(Job) -> Bool) -> Bool {
  all_job_edits(before, after, (was, job) => {
    not has_excuse(was) or counts_against_neither(before, after, was, job)
  })
}

// Returns whether the job has kept its attempts, and its kind has kept its record. A trial's kind
// is paused already, and has no record to keep.
fn counts_against_neither(before: State, after: State, was: Job, job: Job) -> Bool {
  job.attempts_left == was.attempts_left
    and (was.is_trial()
      or after.kinds.get(was.kind)?.circuit == before.kinds.get(was.kind)?.circuit)
}
