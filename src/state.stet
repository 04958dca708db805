// The stored data, and the rules that every change to it has to follow.
part indexes
part rules/attempts, rules/common, rules/history, rules/holds, rules/jobs, rules/leases
part rules/parking, rules/pauses

import sha256
import server/saved_state { Tx }
import server/store
import ./access { Role }
import ./job { Attempt, Job, Outcome, Stage, Status, Traits }
import ./kind { Kind }
import ./soundness { is_sound }

// Jobs are kept for good, so whatever grows with them is on disk.
pub type State {
  pub jobs: store.Table<Text, Job, store.OnDisk, JobIndexes> = store.Table(),  // by id
  // Each job's JSON, which is apart so that it isn't written again at each attempt.
  pub payloads: store.Table<Text, Text, store.OnDisk> = store.Table(),
  // By the job's id and the attempt's number, which starts at 1.
  pub history: store.Table<(Text, Int), Attempt, store.OnDisk> = store.Table(),
  pub kinds: store.Table<Text, Kind> = store.Table(),  // by name
  pub server_started_at: Moment? = none,  // as of the last lease to be granted or taken back
}

pub State is store.Tables

pub const database = saved_state.Database<State>.new()

// The rules are in rules/, with a file for each subject. They're a deliberate second copy of what
// the code works out, such as a delay or whether an attempt is excused. Don't have them call that
// code, or one slip would change both.
pub State is saved_state.Stored {
  fn rules(before: State, after: State, edit tx: Tx) {
    job_rules(before, after, edit tx)
    hold_rules(before, after, edit tx)
    parking_rules(before, after, edit tx)
    pause_rules(before, after, edit tx)
    trial_rules(before, after, edit tx)
    history_rules(before, after, edit tx)
    lease_rules(before, after, edit tx)
    attempt_rules(before, after, edit tx)

    // Only the tests that break a rule on purpose skip this, since package.stet lets no route.
    if not tx.skips_proof {
      proved require if is_sound(before) { is_sound(after) }
    }
  }
}
