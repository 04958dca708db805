// The stored data, and the rules that every change to it has to follow.
part indexes

import sha256
import server/saved_state { Tx }
import server/store
import ./access { Role }
import ./job { Attempt, Job, Outcome, Stage, Status, Traits }
import ./kind { Kind }
import ./soundness { is_sound }

// Jobs are kept for good, so whatever grows with them is on disk.
pub type State {
  pub jobs: store.Table<Text, Job, store.OnDisk, JobIndexes> = store.Table(),  // by id
  // Each job's JSON, which is apart so that it isn't written again at each attempt.
  pub payloads: store.Table<Text, Text, store.OnDisk> = store.Table(),
  // By the job's id and the attempt's number, which starts at 1.
  pub history: store.Table<(Text, Int), Attempt, store.OnDisk> = store.Table(),
  pub kinds: store.Table<Text, Kind> = store.Table(),  // by name
  pub server_started_at: Moment? = none,  // as of the last lease to be granted or taken back
}

pub State is store.Tables

pub const database = saved_state.Database<State>.new()

pub State is saved_state.Stored {
  fn rules(before: State, after: State, edit tx: Tx) {
    State { jobs, payloads, history, kinds, server_started_at } = after

    none_lost = jobs.all_changes(before.jobs, (_, _, new_job) => new_job is not none)
    kept_none_lost = tx.keeps_rule("no job is lost", none_lost)
    proved require kept_none_lost

    payloads_fixed = payloads.all_old_rows(before.payloads, _ => false)
    kept_payloads_fixed = tx.keeps_rule("a payload never changes", payloads_fixed)
    proved require kept_payloads_fixed

    paired = jobs.all_changes(
      before.jobs,
      (id, old_job, _) => old_job is not none or payloads.has(id),
    ) and payloads.all_changes(before.payloads, (id, _, _) => jobs.has(id))
    kept_paired = tx.keeps_rule("a job and its payload are saved together", paired)
    proved require kept_paired

    terms_fixed = jobs.all_changes(before.jobs, (_, old_job, new_job) => {
      job = new_job else return true
      was = old_job else return job.producer == tx.user_id and job.submitted_at == tx.now
      job.kind == was.kind
        and job.priority == was.priority
        and job.max_attempts == was.max_attempts
        and job.unique_key == was.unique_key
        and job.producer == was.producer
        and job.submitted_at == was.submitted_at
    })

    kept_terms = tx.keeps_rule("a job keeps the terms that its producer gave it", terms_fixed)
    proved require kept_terms

    // A proof can't follow an index on disk, so this rule is only checked.
    queued_once = jobs.all_changes(before.jobs, (_, old_job, new_job) => {
      job = new_job else return true
      key = job.unique_key else return true
      old_job is not none or before.earliest_waiting(job.kind, job.producer, key) is none
    })

    tx.guard_rule("a chore that's already waiting isn't queued again", queued_once)

    counted_once = counts_follow(before, after, :waiting)
      and counts_follow(before, after, :running)
      and counts_follow(before, after, :done)
      and counts_follow(before, after, :parked)
      and after.jobs.totals_match(
        before.jobs,
        key: job => job.kind,
        amount: _ => 1,
        totals: after.kinds,
        totals_before: before.kinds,
        total: kind => kind.submitted,
      )
    kept_counted_once = tx.keeps_rule("every submitted job is counted exactly once", counted_once)
    proved require kept_counted_once

    in_order = jobs.all_changes(before.jobs, (_, old_job, new_job) => {
      job = new_job else return true
      was = old_job else return job.stage() == :waiting and job.attempts == 0
      is_one_step(was, job, tx.now)
    })

    kept_in_order =
      tx.keeps_rule("a job has one worker at a time, and never runs once it's done", in_order)
    proved require kept_in_order

    trials_follow = jobs.totals_match(
      before.jobs,
      key: job => job.kind,
      amount: job => if job.is_trial() { 1 } else { 0 },
      totals: kinds,
      totals_before: before.kinds,
      total: kind => if kind.circuit.mode is :on_trial(_) { 1 } else { 0 },
    )
    kept_trials_follow = tx.keeps_rule("a kind has at most one trial out", trials_follow)
    proved require kept_trials_follow

    only_trials = jobs.all_changes(before.jobs, (_, old_job, new_job) => {
      job = new_job else return true
      has_started = job.stage() == :running and old_job?.stage() != :running
      not has_started
        or if before.is_paused(job.kind) {
          job.is_trial()
        } else {
          before.has_run_outside_pauses(job)
        }
    })

    kept_only_trials = tx.keeps_rule("a paused kind hands out only trials", only_trials)
    proved require kept_only_trials

    attempts_kept = jobs.all_changes(before.jobs, (_, old_job, new_job) => {
      was = old_job else return true
      job = new_job else return true
      job.attempts_left >= was.attempts_left or before.has_run_outside_pauses(was)
    })

    kept_attempts = tx.keeps_rule("a pause costs no job an attempt", attempts_kept)
    proved require kept_attempts

    // The rule above finds past pauses by this number.
    pauses_counted = kinds.all_changes(before.kinds, (name, old_kind, new_kind) => {
      kind = new_kind else return false
      has_paused = not before.is_paused(name) and kind.circuit.mode is not :active(_)
      kind.circuit.pauses - (old_kind?.circuit.pauses else 0) == if has_paused { 1 } else { 0 }
    })

    kept_pauses = tx.keeps_rule("every pause is counted", pauses_counted)
    proved require kept_pauses

    // The counts follow the jobs, so this means that an attempt has ended, and not in success.
    paused_by_failure = kinds.all_changes(before.kinds, (name, old_kind, new_kind) => {
      if before.is_paused(name) or not after.is_paused(name) { return true }
      was = old_kind else return false
      kind = new_kind else return false
      kind.counts.running < was.counts.running and kind.counts.done == was.counts.done
    })

    kept_paused = tx.keeps_rule("only a failure pauses a kind", paused_by_failure)
    proved require kept_paused

    downtime_free = jobs.all_changes(before.jobs, (_, old_job, new_job) => {
      was = old_job else return true
      job = new_job else return true
      not after.has_lapsed_while_down(was) or counts_against_neither(before, after, was, job)
    })

    kept_downtime_free =
      tx.keeps_rule("downtime counts against neither a job nor its kind", downtime_free)
    proved require kept_downtime_free

    lateness_free = jobs.all_changes(before.jobs, (_, old_job, new_job) => {
      was = old_job else return true
      job = new_job else return true
      not is_30_seconds_past_its_lease(was, tx.now)
        or counts_against_neither(before, after, was, job)
    })

    kept_lateness_free = tx.keeps_rule(
      "a lease that's taken back 30 seconds late counts against neither a job nor its kind",
      lateness_free,
    )
    proved require kept_lateness_free

    none_from_held = jobs.all_changes(before.jobs, (_, old_job, new_job) => {
      job = new_job else return true
      job.stage() != :running or old_job?.stage() == :running or before.has_run_outside_holds(job)
    })

    kept_none_from_held = tx.keeps_rule("a held kind hands out no job", none_from_held)
    proved require kept_none_from_held

    hold_free = jobs.all_changes(before.jobs, (_, old_job, new_job) => {
      was = old_job else return true
      job = new_job else return true
      was.stage() != :running
        or before.has_run_outside_holds(was)
        or counts_against_neither(before, after, was, job)
    })

    kept_hold_free = tx.keeps_rule("a hold counts against neither a job nor its kind", hold_free)
    proved require kept_hold_free

    // The two rules above find past holds by this number.
    holds_counted = kinds.all_changes(before.kinds, (_, old_kind, new_kind) => {
      kind = new_kind else return true
      was = old_kind else Kind {}
      kind.holds - was.holds == if kind.is_held and not was.is_held { 1 } else { 0 }
    })

    kept_holds = tx.keeps_rule("every hold is counted", holds_counted)
    proved require kept_holds

    hold_alone = kinds.all_changes(before.kinds, (_, old_kind, new_kind) => {
      kind = new_kind else return true
      was = old_kind else return not kind.is_held
      kind.is_held == was.is_held or (kind.circuit == was.circuit and kind.counts == was.counts)
    })

    kept_hold_alone = tx.keeps_rule("a hold or a release changes nothing else", hold_alone)
    proved require kept_hold_alone

    parking_free = jobs.all_changes(before.jobs, (_, old_job, new_job) => {
      was = old_job else return true
      job = new_job else return true
      not gets_parked_for_operator(was, job)
        or (counts_against_neither(before, after, was, job)
          and after.is_paused(was.kind) == before.is_paused(was.kind))
    })

    kept_parking_free = tx.keeps_rule(
      "parking by an operator counts against neither a job nor its kind",
      parking_free,
    )
    proved require kept_parking_free

    // A proof doesn't know a caller's role, so this rule is only checked.
    parked_by_operator = jobs.all_changes(before.jobs, (_, old_job, new_job) => {
      was = old_job else return true
      job = new_job else return true
      not gets_parked_for_operator(was, job) or tx.role == Int(Role.operator)
    })

    tx.guard_rule("only an operator parks a job for `operator`", parked_by_operator)

    reopened_by_trial = kinds.all_changes(before.kinds, (name, old_kind, _) => {
      if not before.is_paused(name) or after.is_paused(name) { return true }
      some(:on_trial(id)) = old_kind?.circuit.mode else return false
      before.is_trial_of(name, id) and jobs.get(id)?.status == :done
    })

    kept_reopened = tx.keeps_rule("only a successful trial reopens a kind", reopened_by_trial)
    proved require kept_reopened

    trials_in_turn = kinds.all_changes(before.kinds, (name, old_kind, new_kind) => {
      kind = new_kind else return true
      was = old_kind?.circuit.mode else :active([])
      match (was, kind.circuit.mode) {
        (_, :active(_)) => true
        (:active(_), :paused(trial_at)) => trial_at == tx.now + 30s
        (:paused(trial_at), :on_trial(id)) => trial_at <= tx.now and after.is_trial_of(name, id)
        (:on_trial(id), :paused(trial_at)) =>
          trial_at == tx.now + 30s and jobs.get(id)?.status is some(:waiting(_) | :parked(_))
        else => kind.circuit.mode == was
      }
    })

    kept_trials_in_turn = tx.keeps_rule(
      "a trial falls due 30 seconds after the pause or the last failed trial",
      trials_in_turn,
    )
    proved require kept_trials_in_turn

    trials_numbered = kinds.all_changes(before.kinds, (_, old_kind, new_kind) => {
      kind = new_kind else return true
      was = old_kind else Kind {}
      kind.circuit.trials == match (was.circuit.mode, kind.circuit.mode) {
        (:active(_), :paused(_)) => 0
        (:paused(_), :on_trial(_)) => was.circuit.trials + 1
        else => was.circuit.trials
      }
    })

    kept_trials_numbered =
      tx.keeps_rule("the trials of each pause are numbered from 1", trials_numbered)
    proved require kept_trials_numbered

    // Of two trials in a row, one has an even number. A proof can't follow an index on disk, so
    // this rule is only checked.
    oldest_served = jobs.all_changes(before.jobs, (id, _, new_job) => {
      job = new_job else return true
      if not job.is_trial() or before.is_trial_of(job.kind, id) { return true }
      kind = kinds.get(job.kind) else return false
      kind.circuit.trials % 2 == 1
        or before.jobs.all_by(it => it.by_age).under(job.kind).limit(1).keys() == [id]
    })

    tx.guard_rule("every other trial goes to the job that has been ready longest", oldest_served)

    attempts_exact = jobs.all_changes(before.jobs, (_, old_job, new_job) => {
      job = new_job else return true
      was = old_job else return job.attempts_left == job.max_attempts
      job.attempts_left == match (was.stage(), job.stage()) {
        (:running, :waiting | :parked) if not is_excused(before, after, was, job, tx.now) =>
          was.attempts_left - 1
        (:parked, :waiting) => job.max_attempts
        else => was.attempts_left
      }
    })

    kept_attempts_exact = tx.keeps_rule(
      "a failure costs one attempt, and only a revival gives any back",
      attempts_exact,
    )
    proved require kept_attempts_exact

    // That a job with none left is parked is in the type Job.
    parked_when_spent = jobs.all_changes(before.jobs, (_, _, new_job) => {
      job = new_job else return true
      job.status != :parked(:too_many_failures) or job.attempts_left == 0
    })

    kept_parked_when_spent =
      tx.keeps_rule("a job with attempts left hasn't failed too often", parked_when_spent)
    proved require kept_parked_when_spent

    delays_grow = jobs.all_changes(before.jobs, (_, old_job, new_job) => {
      was = old_job else return true
      some(:waiting(ready_at)) = new_job?.status else return true
      if was.stage() != :running { return true }
      ready_at == tx.now + promised_delay(was.max_attempts - was.attempts_left)
    })

    kept_delays = tx.keeps_rule("a job that keeps failing waits longer each time", delays_grow)
    proved require kept_delays

    is_recorded = jobs.all_changes(before.jobs, (id, old_job, new_job) => {
      was = old_job else return true
      if was.stage() != :running or new_job?.stage() == :running { return true }
      history.has((id, was.attempts)) and not before.history.has((id, was.attempts))
    })

    history_fixed = history.all_old_rows(before.history, _ => false)
    kept_history = tx.keeps_rule(
      "every attempt that has ended stays in the history",
      is_recorded and history_fixed,
    )
    proved require kept_history

    history_true = history.all_changes(before.history, ((id, number), _, new_attempt) => {
      attempt = new_attempt else return true
      was = before.jobs.get(id) else return false
      job = jobs.get(id) else return false
      was.status == :running(attempt.lease)
        and number == was.attempts
        and attempt.ended_at == tx.now
        and attempt.is_excused == is_excused(before, after, was, job, tx.now)
        and can_lead_to(attempt.outcome, job.status)
    })

    kept_history_true = tx.keeps_rule("the history says what happened to the job", history_true)
    proved require kept_history_true

    leases_granted = jobs.all_changes(before.jobs, (_, old_job, new_job) => {
      some(:running(lease)) = new_job?.status else return true
      old_job?.stage() == :running
        or (lease.worker == tx.user_id
          and lease.started_at == tx.now
          and tx.now < lease.ends_at
          and lease.server_started_at == server_started_at)
    })

    // By the two rules on the history, a lease can't end without a new row there.
    leases_honored = history.all_changes(before.history, (_, _, new_attempt) => {
      attempt = new_attempt else return true
      if attempt.outcome == :stopped { return true }  // Its job is parked for `operator`.
      if attempt.outcome == :lease_expired { return tx.now >= attempt.lease.ends_at }
      tx.now < attempt.lease.ends_at and tx.user_id == attempt.lease.worker
    })

    kept_leases = tx.keeps_rule(
      "a lease lasts until its worker reports, its time is up or its job is parked",
      leases_granted and leases_honored,
    )
    proved require kept_leases

    // Only the tests that break a rule on purpose skip this, since package.stet lets no route.
    if not tx.skips_proof {
      proved require if is_sound(before) { is_sound(after) }
    }
  }
}

// Returns whether each kind's count for this stage has moved by as much as its jobs have.
inline fn counts_follow(before: State, after: State, stage: Stage) -> Bool {
  after.jobs.totals_match(
    before.jobs,
    key: job => job.kind,
    amount: job => if job.stage() == stage { 1 } else { 0 },
    totals: after.kinds,
    totals_before: before.kinds,
    total: kind => kind.counts.at(stage),
  )
}

fn is_one_step(was: Job, job: Job, now: Moment) -> Bool {
  match (was.status, job.status) {
    (:waiting(ready_at), :running(_)) => ready_at <= now and job.attempts == was.attempts + 1
    (:running(_), :waiting(_) | :done | :parked(_))
      | (:waiting(_), :parked(:operator))
      | (:parked(_), :waiting(_)) => job.attempts == was.attempts
    else => job == was
  }
}

// These are README.md's delays. They're written out, so that the rule doesn't share a slip with the
// code that works them out.
table promised_delay(attempts_used: Int) -> Duration {
  0    => 10s
  1    => 20s
  2    => 40s
  3    => 80s
  4    => 160s
  5    => 320s
  6    => 640s
  7    => 1280s
  8    => 2560s
  else => 1h
}

table can_lead_to(outcome: Outcome, status: Status) -> Bool {
  :success                             | :done                       => true
  :permanent_failure                   | :parked(:permanent_failure) => true
  :stopped                             | :parked(:operator)          => true
  :temporary_failure or :lease_expired | :waiting(_) or :parked(:too_many_failures) => true
  _                                    | _                           => false
}

fn State.is_paused(self, kind_name: Str) -> Bool {
  @kinds.get(kind_name) is some(kind) and kind.circuit.mode is not :active(_)
}

fn State.is_trial_of(self, kind_name: Str, id: Str) -> Bool {
  @jobs.get(id) is some(job) and job.kind == kind_name and job.is_trial()
}

// Returns whether the job is running, and its kind hasn't been paused at any time since it started.
fn State.has_run_outside_pauses(self, job: Job) -> Bool {
  :running(lease) = job.status else return false
  :ordinary(pauses_then) = lease.permit else return false
  not @is_paused(job.kind) and @kinds.get(job.kind)?.circuit.pauses == pauses_then
}

// Returns whether the job is running, and its kind hasn't been held at any time since it started.
fn State.has_run_outside_holds(self, job: Job) -> Bool {
  :running(lease) = job.status else return false
  @kinds.get(job.kind) is some(kind) and not kind.is_held and kind.holds == lease.holds
}

// Returns whether the job is running on a lease from before the server last started, whose time was
// up by then.
fn State.has_lapsed_while_down(self, job: Job) -> Bool {
  :running(lease) = job.status else return false
  started_at = @server_started_at else return false
  lease.server_started_at != started_at and lease.ends_at <= started_at
}

fn is_30_seconds_past_its_lease(job: Job, now: Moment) -> Bool {
  job.status is :running(lease) and lease.ends_at + 30s <= now
}

fn is_excused(before: State, after: State, running_job: Job, job: Job, now: Moment) -> Bool {
  not before.has_run_outside_pauses(running_job)
    or not before.has_run_outside_holds(running_job)
    or after.has_lapsed_while_down(running_job)
    or is_30_seconds_past_its_lease(running_job, now)
    or gets_parked_for_operator(running_job, job)
}

fn gets_parked_for_operator(was: Job, job: Job) -> Bool {
  was.status != :parked(:operator) and job.status == :parked(:operator)
}

// Returns whether the job has kept its attempts, and its kind has kept its record. A trial's kind
// is paused already, and has no record to keep.
fn counts_against_neither(before: State, after: State, was: Job, job: Job) -> Bool {
  job.attempts_left == was.attempts_left
    and (was.is_trial()
      or after.kinds.get(was.kind)?.circuit == before.kinds.get(was.kind)?.circuit)
}
