// The work that a forecast counts on.
import ./bookings { Booking }
import ./jobs { Job }

// The `booked` work ends when it says, the `started` jobs begin `now`, and nothing else is done.
pub data Agenda { now: Moment, booked: List<Booking> = [], started: List<Job> = [] }

pub fn Agenda.is_empty(self) -> Bool { @booked.is_empty() and @started.is_empty() }

pub fn Agenda.with_more(self, booked: [Booking] = [], started: [Job] = []) -> Agenda {
  Agenda { now: @now, booked: copy @booked + booked, started: copy @started + started }
}

// An agenda as claims see it. They add jobs to one with no limit on how many, and Stet keeps such a
// list only in a `spec` type.
pub spec data SpecAgenda { now: Moment, booked: List<Booking>, started: List<Job> }
  where booked.size <= Size.max_items()

pub spec fn Agenda.as_spec(self) -> SpecAgenda {
  SpecAgenda { now: @now, booked: @booked, started: @started }
}

pub spec fn SpecAgenda.with_jobs(self, more: [Job]) -> SpecAgenda {
  SpecAgenda { ..self, started: @started + more }
}
