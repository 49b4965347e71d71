// Finds the earlier work that a step counts on.
import ./agenda { Agenda }
import ./gains { Gains }
import ./jobs { Job }
import ./network
import ./outlook { Outlook }
import ./repeats { without_repeats }
import ./sites { SiteId }

// A job that has a crew or is in a higher step, or all the trucks that have been sent to a site.
pub type Support = job(Job) | trucks(SiteId)

fn Support.site(self) -> SiteId {
  match self {
    :job(job) => job.site()
    :trucks(site) => site
  }
}

// The work without which the `chosen` jobs would add less than they do from `before` to `after`.
pub fn relied_on(
  present: Outlook,
  before: Outlook,
  after: Outlook,
  chosen: [Job],
) -> List<Support> {
  (gains, carriers) = (Gains(present), carriers_of_new_signal(before, after))
  in_full = after.person_hours() - before.person_hours()
  supports_in(before.agenda).filter(support => {
    if not carriers.has(support.site()) { return false }
    rest = without(before.agenda, support)
    gains.from_all(rest.with_more(started: chosen)) - gains.from_all(rest) < in_full
  })
}

fn supports_in(agenda: Agenda) -> List<Support> {
  trips = agenda.booked.filter(sent => sent.job is :refuel(_))
  agenda.started.map(job => Support.job(job))
    + without_repeats(trips, trip => trip.job).map(trip => Support.trucks(trip.job.site()))
}

// A crew's job may be booked as well as started. But a site's refueling job is apart from the trips
// that have been sent there.
fn without(agenda: Agenda, support: Support) -> Agenda {
  booked = agenda.booked.filter(
    sent => support != match sent.job {
      :refuel(site) => Support.trucks(site)
      else => Support.job(sent.job)
    }
  )

  Agenda { now: agenda.now, booked, started: agenda.started.filter(job => support != :job(job)) }
}

// A step can count only on work at these sites, so the rest of a long ranking needn't be tried.
fn carriers_of_new_signal(before: Outlook, after: Outlook) -> Set<SiteId> {
  var helped = List<Size>()
  for at, live in after.live {
    if live != before.live[at] { helped.push(at) }
  }

  var carriers = Set<SiteId>()
  for at in network.upstream(after.nodes, helped) { carriers.add(after.board.sites[at].id) }
  carriers
}
