// Parks or revives many jobs of one kind, in one change.
import error
import json { Json }
import ./job { Job, ParkedFor, Stage, Traits }
import ./kind { Kind }
import ./queue
import ./state { State, TraitsKey }

const most_jobs = 1_000

pub type AttemptCount = Int where it >= 0

// A job has to match all of the fields that are given.
pub data Filter {
  producer: Text? = none,
  submitted_from: Moment? = none,
  submitted_before: Moment? = none,
  min_attempts: AttemptCount? = none,
  parked_for: ParkedFor? = none,
}

// A null is refused, since a script's unset variable would otherwise match every job.
pub Filter is Json { null_is_none = false }

fn Filter.allows(self, traits: Traits) -> Bool {
  if @producer is some(producer) and traits.producer != producer { return false }
  if @min_attempts is some(fewest) and traits.attempts < fewest { return false }
  if @parked_for is some(reason) and not traits.is_parked_for(reason) { return false }
  true
}

fn Filter.covers(self, submitted_at: Moment) -> Bool {
  if @submitted_from is some(time) and submitted_at < time { return false }
  if @submitted_before is some(time) and submitted_at >= time { return false }
  true
}

fn Filter.matches(self, job: Job) -> Bool { @allows(job.traits()) and @covers(job.submitted_at) }

pub table Action | takes_from: Stage {
  park           | :waiting
  revive         | :parked
}

// `more` says whether other jobs still match.
pub data Batch is Json { changed: Int, more: Bool }

pub fn apply(edit state: State, action: Action, kind: Str, filter: Filter, now: Moment) -> Batch {
  claim succeeds == ((old state).kinds.row(kind) is not none)

  claim changes_only_matches(old state, state, action, kind, filter, now)
  claim if succeeds {
    result.changed <= 1_000 and moves_only_counts(old state, state, action, kind, result.changed)
  }

  if not state.kinds.has(kind) { fail error.not_found() }
  found = earliest_matches(state, kind, action.takes_from, filter, most_jobs + 1)
  ids = found.first_items(most_jobs)
  for changed, id in ids {
    invariant changes_only_matches(old state, state, action, kind, filter, now)
    invariant moves_only_counts(old state, state, action, kind, changed)

    job = state.jobs.get(id) else panic("a job in an index is there")
    if job.kind != kind or job.stage() != action.takes_from or not filter.matches(job) {
      panic("a job is as its index says")
    }

    _ = match action {
      :park => queue.park_waiting(edit state, id)
      :revive => queue.revive(edit state, id, now)
    }
  }

  Batch { changed: ids.size, more: found.size > most_jobs }
}

// A second copy of `Filter.matches`, so that the claim doesn't share a slip with it.
spec fn is_asked_for(job: Job, action: Action, kind: Str, filter: Filter) -> Bool {
  job.kind == kind
    and (if action == :park { job.status is :waiting(_) } else { job.status is :parked(_) })
    and (if filter.producer is some(producer) { job.producer == producer })
    and (if filter.submitted_from is some(time) { time <= job.submitted_at })
    and (if filter.submitted_before is some(time) { job.submitted_at < time })
    and (if filter.min_attempts is some(fewest) { fewest <= job.attempts })
    and (if filter.parked_for is some(reason) { job.status == :parked(reason) })
}

// Each job is as it was, or else it matched and has been changed as a call for it alone would.
spec fn changes_only_matches(
  before: State,
  after: State,
  action: Action,
  kind: Str,
  filter: Filter,
  now: Moment,
) -> Bool {
  every id: Text {
    after.jobs.row(id) == before.jobs.row(id)
      or (before.jobs.row(id) is some(was)
        and is_asked_for(was, action, kind, filter)
        and after.jobs.row(id) == match action {
          :park => Job { ..was, status: :parked(:operator) }
          :revive => Job { ..was, status: :waiting(now), attempts_left: was.max_attempts }
        })
  }
}

// Of the kinds, only this one's counts have changed, and by this many jobs.
spec fn moves_only_counts(
  before: State,
  after: State,
  action: Action,
  name: Str,
  changed: Int,
) -> Bool {
  was = before.kinds.row(name) else return false
  kind = after.kinds.row(name) else return false
  after.kinds.differs_only_at(before.kinds, name)
    and kind == Kind { ..was, counts: kind.counts }
    and kind.counts.parked - was.counts.parked == if action == :park { changed } else { -changed }
}

// A job as the index `by_traits` lists it.
data Entry { traits: Traits, submitted_at: Moment, id: Text }

fn entry_of(take key: TraitsKey) -> Entry {
  (_kind, _stage, traits, submitted_at, id) = take key
  Entry { traits, submitted_at, id }
}

fn is_earlier(entry: Entry, other: Entry) -> Bool {
  (entry.submitted_at, entry.id[..]) < (other.submitted_at, other.id[..])
}

// Claims wait while this runs, so it can't pass over each job that doesn't match. Jobs with the
// same traits form a line in the index, in the order of their submission. This merges the lines
// that match, which takes a lookup or two for each line, and one for each job that's returned.
fn earliest_matches(
  state: State,
  kind: Str,
  stage: Stage,
  filter: Filter,
  limit: Int,
) -> List<Text> {
  firsts = first_of_each_line(state, kind, stage).filter_map(first => {
    if not filter.allows(first.traits) { return none }
    if filter.covers(first.submitted_at) { return some(first) }
    next_in_line(state, kind, stage, first, filter)
  })

  var heads = Heap.of(firsts, is_earlier), ids = List<Text>()
  while ids.size < limit {
    head = heads.pop(is_earlier) else break
    ids.push(head.id)
    if next_in_line(state, kind, stage, head, filter) is some(next) { heads.push(next, is_earlier) }
  }

  ids
}

fn first_of_each_line(state: State, kind: Str, stage: Stage) -> List<Entry> {
  var found = List<Entry>()
  loop {
    var rest = state.jobs.all_by(it => it.by_traits).under((kind, stage.name))
    if found.last() is some(last) { rest = rest.after((kind, stage.name, last.traits)) }
    entries = rest.limit(1).map(row => entry_of(row.walk_key()))
    found.push(entries.first() else return found)
  }
}

// Returns the first job behind this one in its line that was submitted within the filter's times.
fn next_in_line(state: State, kind: Str, stage: Stage, entry: Entry, filter: Filter) -> Entry? {
  Entry { traits, submitted_at, id } = entry
  line = state.jobs.all_by(it => it.by_traits).under((kind, stage.name, traits))
  var rest = line.after((kind, stage.name, traits, submitted_at, id))
  if filter.submitted_from is some(time) { rest = rest.from((kind, stage.name, traits, time)) }
  if filter.submitted_before is some(time) { rest = rest.before((kind, stage.name, traits, time)) }
  entries = rest.limit(1).map(row => entry_of(row.walk_key()))
  entries.first()
}
