// The ways to find a job other than by its id. They're saved on disk, so a change to `add_keys` or
// to anything that it calls makes the next start rebuild them all.
part of state

// A job's kind, its stage's name, its traits, when it was submitted and its id.
pub type TraitsKey = (Text, Text, Traits, Moment, Text)

pub data JobIndexes {
  // Waiting jobs, by kind, then by negated priority, then by when they're ready, and then by when
  // they were submitted, which orders those that were revived together.
  by_urgency: store.Index<(Text, Int, Moment, Moment)>,
  by_age: store.Index<(Text, Moment, Moment)>,  // the same, without the priority

  // These two have the waiting jobs that have never been attempted, for a trial to find the newest
  // one that's ready. A job in `untried` is ready from its submission, so one lookup finds that. A
  // revived one has two times, and a search in order of submission has to step over each job that
  // isn't ready. If they shared an index, then after the clock was set back, a claim might step
  // over a whole backlog.
  untried: store.Index<(Text, Moment)>,                        // kind, submitted at
  revived_untried: store.Index<(Text, Moment, Text, Moment)>,  // kind, submitted at, id, ready at

  by_stage: store.Index<(Text, Text)>,  // the stage's name, and the kind
  by_traits: store.Index<TraitsKey>,    // waiting and parked jobs
  // Waiting jobs that have a unique key, by `chore_hash` and time of submission.
  by_unique_key: store.Index<([u8; 32], Moment)>,
  lease_ends: store.Due,
}

pub JobIndexes is store.Indexes<Text, Job> {
  fn add_keys(edit self, id: Text, job: Job) {
    @by_stage.add((job.stage().name, job.kind))
    if job.status is :waiting(ready_at) {
      @by_urgency.add((job.kind, -job.priority, ready_at, job.submitted_at))
      @by_age.add((job.kind, ready_at, job.submitted_at))
      if job.attempts == 0 and ready_at == job.submitted_at {
        @untried.add((job.kind, ready_at))
      } else if job.attempts == 0 {
        @revived_untried.add((job.kind, job.submitted_at, id, ready_at))
      }

      if job.unique_key is some(key) {
        @by_unique_key.add((chore_hash(job.kind, job.producer, key), job.submitted_at))
      }
    }

    if job.status is :waiting(_) | :parked(_) {
      @by_traits.add((job.kind, job.stage().name, job.traits(), job.submitted_at, id))
    }

    if job.status is :running(lease) { @lease_ends.add(lease.ends_at) }
  }
}

// A full disk takes only a small change. If the index had these three in full, a report that puts
// its job back in line could be too large. A kind's name has no space, so they can't run together.
fn chore_hash(kind_name: Str, producer: Str, unique_key: Str) -> [u8; 32] {
  sha256.sha256("{kind_name} {producer.size} {producer}{unique_key}")
}

// Returns the id of the earliest submitted of this producer's waiting jobs with this kind and key.
pub fn State.earliest_waiting(self, kind_name: Str, producer: Str, unique_key: Str) -> Text? {
  line = @jobs.all_by(it => it.by_unique_key).under(chore_hash(kind_name, producer, unique_key))
  ids = line.limit(1).keys()
  ids.first()
}
