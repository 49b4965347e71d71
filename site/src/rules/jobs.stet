// The work that a crew or a fuel truck can be sent to do.
import ./board { Board }
import ./sites { Generator, Site, SiteId, WholeHours }

pub type Job = repair(SiteId) | refuel(SiteId) | mend(site: SiteId, source: SiteId)

pub fn Job.site(self) -> SiteId {
  match self {
    :repair(site) | :refuel(site) | :mend(site, _) => site
  }
}

// A job that could be done now, or once a site can be reached if it's blocked.
pub data OpenJob { job: Job, hours: WholeHours, is_blocked: Bool }

pub fn work_hours(group: [OpenJob]) -> Int { group.sum(open => open.hours) }

pub fn open_jobs(board: Board, now: Moment) -> List<OpenJob> {
  claim every open: OpenJob {
    result.has(open) == any site in board.sites { is_open(open, board, site, now) }
  }

  board.sites.flat_map(site => jobs_at(board, site, now))
}

// Whether a site needs this job, which takes that long, and is blocked just if it can't be reached.
spec fn is_open(open: OpenJob, board: Board, site: Site, now: Moment) -> Bool {
  is_unreachable = site.stage == :unreachable
  open.job.site() == site.id and match open.job {
    :repair(_) => site.stage != :repaired
      and open.hours == site.repair_hours
      and open.is_blocked == is_unreachable
    :refuel(_) => site.power is :generator(generator)
      and site.fuel_left(now) is some(minutes)
      and (minutes * 4 <= generator.tank_hours * 60 * 3 or minutes <= generator.trip_hours * 60)
      and open.hours == generator.trip_hours
      and open.is_blocked == is_unreachable
    :mend(_, source) => (any link in site.links {
      link.source == source and link.is_cut and open.hours == link.repair_hours
    })
      and open.is_blocked
        == (is_unreachable
          or any other in board.sites { other.id == source and other.stage == :unreachable })
  }
}

fn jobs_at(board: Board, site: Site, now: Moment) -> List<OpenJob> {
  claim every open: OpenJob { result.has(open) == is_open(open, board, site, now) }

  is_blocked = site.stage == :unreachable
  var found = List<OpenJob>()
  if site.stage != :repaired {
    found.push(OpenJob { job: :repair(site.id), hours: site.repair_hours, is_blocked })
  }

  if site.power is :generator(generator)
      and site.fuel_left(now) is some(minutes)
      and is_worth_a_trip(generator, minutes) {
    found.push(OpenJob { job: :refuel(site.id), hours: generator.trip_hours, is_blocked })
  }

  // A crew needs to get to both ends of a link.
  for at, link in site.links {
    invariant every open: OpenJob {
      found.has(open) == is_open(open, board, Site { ..site, links: site.links[..at] }, now)
    }

    if not link.is_cut { continue }
    found.push(OpenJob {
      job: :mend(site.id, link.source),
      hours: link.repair_hours,
      is_blocked: is_blocked or board.site(link.source)?.stage == :unreachable,
    })
  }

  found
}

// Without a threshold, a busy site would ask for a truck as soon as the last one had left. But a
// tank that won't outlast the trip can't wait for that.
fn is_worth_a_trip(generator: Generator, minutes_left: Int) -> Bool {
  minutes_left <= max(generator.tank_hours * 60 * 3 / 4, generator.trip_hours * 60)
}
