// The work that a crew or a fuel truck can be sent to do.
import ./board { Board }
import ./sites { Generator, Site, SiteId, WholeHours }

pub type Job = repair(SiteId) | refuel(SiteId) | mend(site: SiteId, source: SiteId)

pub fn Job.site(self) -> SiteId {
  match self {
    :repair(site) | :refuel(site) | :mend(site, _) => site
  }
}

// A job that could be done now, or once a site can be reached if it's blocked.
pub data OpenJob { job: Job, hours: WholeHours, is_blocked: Bool }

pub fn work_hours(group: [OpenJob]) -> Int { group.sum(open => open.hours) }

pub fn open_jobs(board: Board, now: Moment) -> List<OpenJob> {
  board.sites.flat_map(site => jobs_at(board, site, now))
}

fn jobs_at(board: Board, site: Site, now: Moment) -> List<OpenJob> {
  is_blocked = site.stage == :unreachable
  var found = List<OpenJob>()
  if site.stage != :repaired {
    found.push(OpenJob { job: :repair(site.id), hours: site.repair_hours, is_blocked })
  }

  if site.power is :generator(generator)
      and site.fuel_left(now) is some(minutes)
      and is_worth_a_trip(generator, minutes) {
    found.push(OpenJob { job: :refuel(site.id), hours: generator.trip_hours, is_blocked })
  }

  // A crew needs to get to both ends of a link.
  for link in site.links.filter(link => link.is_cut) {
    found.push(OpenJob {
      job: :mend(site.id, link.source),
      hours: link.repair_hours,
      is_blocked: is_blocked or board.site(link.source)?.stage == :unreachable,
    })
  }

  found
}

// Without a threshold, a busy site would ask for a truck as soon as the last one had left. But a
// tank that won't outlast the trip can't wait for that.
fn is_worth_a_trip(generator: Generator, minutes_left: Int) -> Bool {
  minutes_left <= max(generator.tank_hours * 60 * 3 / 4, generator.trip_hours * 60)
}
