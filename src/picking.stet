// Chooses the job that a worker gets next.
import ./job { Job, KindName, top_priority }
import ./state { State }

// The job that one kind has to offer. Of several offers, the one with the lowest `place` is taken.
data Offer { id: Text, place: (Int, Moment) }

// Returns the id of the ready job with the highest priority in any of these kinds. Of equals, it's
// the one that has been ready longest.
pub fn next_job(state: State, kinds: [KindName], now: Moment) -> Text? {
  offers = kinds.filter_map(name => offer_of(state, name, now))
  best = try offers.min_by(offer => (offer.place, offer.id[..]))
  best.id
}

fn offer_of(state: State, kind_name: Str, now: Moment) -> Offer? {
  (id, job) = try most_urgent(state, kind_name, now)
  Offer { id, place: (-job.priority, ready_at(job)) }
}

// If the first job at a priority is still waiting out a delay, then so are the rest. So this reads
// at most one row for each priority, however many jobs are delayed.
fn most_urgent(state: State, kind_name: Str, now: Moment) -> (Text, Job)? {
  var highest: Int = top_priority
  loop {
    line = state.jobs.all_by(it => it.by_urgency).under(kind_name).from((kind_name, -highest))
    rows = line.limit(1).to_list()
    (id, job) = try rows.first()
    if job.is_ready(now) { return (id, job) }
    highest = job.priority - 1
  }
}

fn ready_at(job: Job) -> Moment {
  :waiting(time) = job.status else panic("only waiting jobs are in line")
  time
}
