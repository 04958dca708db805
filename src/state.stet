// The stored data, and the rules that every change to it has to follow.
import server/saved_state { Tx }
import server/store
import ./job { Job }

// Jobs are kept for good, so whatever grows with them is on disk.
pub type State {
  pub jobs: store.Table<Text, Job, store.OnDisk> = store.Table(),  // by id
  // Each job's JSON, which is apart so that it isn't written again at each attempt.
  pub payloads: store.Table<Text, Text, store.OnDisk> = store.Table(),
}

pub State is store.Tables

pub const database = saved_state.Database<State>.new()

pub State is saved_state.Stored {
  fn rules(before: State, after: State, edit tx: Tx) {
    State { jobs, payloads } = after

    none_lost = jobs.all_changes(before.jobs, (_, _, new_job) => new_job is not none)
    tx.guard_rule("no job is lost", none_lost)

    payloads_fixed = payloads.all_old_rows(before.payloads, _ => false)
    tx.guard_rule("a payload never changes", payloads_fixed)
  }
}
