// Chooses the job that a worker gets next.
import ./job { Job, KindName, top_priority }
import ./state { State }

// The job that one kind has to offer. Of several offers, the one with the lowest `place` is taken.
// A place is a negated priority, a time of joining the line, and a job's id to settle ties.
data Offer { id: Text, place: (Int, Moment, Text) }

// Returns the id of the ready job with the highest priority in any of these kinds. Of equals, it's
// the one that has been ready longest. A paused kind offers only its trial, and a held one
// offers nothing.
pub fn next_job(state: State, kinds: [KindName], now: Moment) -> Text? {
  offers = kinds.filter_map(name => offer_of(state, name, now))
  best = try offers.min_by(offer => offer.place)
  best.id
}

fn offer_of(state: State, kind_name: Str, now: Moment) -> Offer? {
  kind = try state.kinds.get(kind_name)
  if kind.is_held or kind.circuit.permit(now) is none { return none }
  :paused(due_at) = kind.circuit.mode else return ordinary_offer(state, kind_name, now)
  trial_offer(state, kind_name, kind.circuit.trials + 1, due_at, now)
}

fn ordinary_offer(state: State, kind_name: Str, now: Moment) -> Offer? {
  (id, job) = try most_urgent(state, kind_name, now)
  Offer { id, place: (-job.priority, ready_at(job), id) }
}

fn trial_offer(state: State, kind_name: Str, number: Int, due_at: Moment, now: Moment) -> Offer? {
  (_, urgent) = try most_urgent(state, kind_name, now)
  (oldest_id, oldest) = ready_longest(state, kind_name) else panic("the most urgent job is in line")

  // A failed trial costs its job nothing. So if trials went by priority, one hopeless job could be
  // every trial, and the kind would never reopen. By age, each job gets a turn. But by age
  // alone, a good job would wait behind a whole backlog of hopeless ones, so odd trials try the
  // newest.
  newest_id = if number % 2 == 1 { newest_untried(state, kind_name, now) } else { none }

  // The trial is as urgent as the jobs that wait on it. It joins the line when it falls due, so
  // that slow trials can't keep a worker from its other kinds.
  place = (-urgent.priority, max(due_at, ready_at(oldest)), oldest_id)
  Offer { id: newest_id else oldest_id, place }
}

// If no waiting job is ready, this returns the first that will be.
fn ready_longest(state: State, kind_name: Str) -> (Text, Job)? {
  rows = state.jobs.all_by(it => it.by_age).under(kind_name).limit(1).to_list()
  rows.first()
}

// An untried job is ready from when it was submitted or revived, so this only passes any over if
// the clock has been set back. Jobs from the same moment are in the order of their ids, and so of
// their arrival.
fn newest_untried(state: State, kind_name: Str, now: Moment) -> Text? {
  ready = state.jobs.all_by(it => it.untried).under(kind_name).through((kind_name, now))
  var newest = ready.reversed().limit(1).map(row => {
    (_, submitted_at) = row.walk_key()
    (submitted_at, row.key())
  })

  for row in state.jobs.all_by(it => it.revived_untried).under(kind_name).reversed() {
    (_, submitted_at, id, revived_at) = row.walk_key()
    if revived_at > now { continue }
    newest.push((submitted_at, id))
    break
  }

  (_, id) = try newest.max()
  id
}

// If the first job at a priority is still waiting out a delay, then so are the rest. So this reads
// at most one row for each priority, however many jobs are delayed.
fn most_urgent(state: State, kind_name: Str, now: Moment) -> (Text, Job)? {
  var highest: Int = top_priority
  loop {
    line = state.jobs.all_by(it => it.by_urgency).under(kind_name).from((kind_name, -highest))
    rows = line.limit(1).to_list()
    (id, job) = try rows.first()
    if job.is_ready(now) { return (id, job) }
    highest = job.priority - 1
  }
}

fn ready_at(job: Job) -> Moment {
  :waiting(time) = job.status else panic("only waiting jobs are in line")
  time
}
