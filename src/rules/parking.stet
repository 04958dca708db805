// What's promised about a job that an operator parks.
part of state

fn parking_rules(before: State, after: State, edit tx: Tx) {
  parking_free = all_job_edits(before, after, (was, job) => {
    not gets_parked_for_operator(was, job)
      or (counts_against_neither(before, after, was, job)
        and after.is_paused(was.kind) == before.is_paused(was.kind))
  })

  kept_parking_free =
    tx.keeps_rule("parking by an operator counts against neither a job nor its kind", parking_free)
  proved require kept_parking_free

  // A proof doesn't know a caller's role, so this rule is only checked.
  parked_by_operator = all_job_edits(before, after, (was, job) => {
    not gets_parked_for_operator(was, job) or tx.role == Int(Role.operator)
  })

  tx.guard_rule("only an operator parks a job for `operator`", parked_by_operator)
}

fn gets_parked_for_operator(was: Job, job: Job) -> Bool {
  was.status != :parked(:operator) and job.status == :parked(:operator)
}
