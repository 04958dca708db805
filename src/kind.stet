// What's kept for each kind of job.
import json { Json }
import ./circuit { Circuit }
import ./job { Lease, Stage }

pub data Counts is Json { waiting: Int = 0, running: Int = 0, done: Int = 0, parked: Int = 0 }

pub fn Counts.at(self, stage: Stage) -> Int {
  match stage {
    :waiting => @waiting
    :running => @running
    :done => @done
    :parked => @parked
  }
}

pub fn Counts.add(edit self, stage: Stage, amount: Int) {
  match stage {
    :waiting => @waiting += amount
    :running => @running += amount
    :done => @done += amount
    :parked => @parked += amount
  }
}

pub fn Counts.move(edit self, from: Stage, to: Stage) {
  @add(from, -1)
  @add(to, 1)
}

pub data Kind {
  submitted: Int = 0,
  counts: Counts = Counts {},
  circuit: Circuit = Circuit {},
  is_held: Bool = false,
  holds: Int = 0,  // how many times an operator has stopped it
}

// Returns whether the kind has been held at any time since it granted this lease.
pub fn Kind.was_held_during(self, lease: Lease) -> Bool { @is_held or @holds != lease.holds }
