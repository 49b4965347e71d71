// The work that a crew or a fuel truck can be sent to do.
import ./board { Board }
import ./bookings { Booking, counted_on }
import ./sites { Site, SiteId, WholeHours }
import ./trips { FuelRun, fuel_run }

pub type Job = repair(SiteId) | refuel(SiteId) | mend(site: SiteId, source: SiteId)

pub fn Job.site(self) -> SiteId {
  match self {
    :repair(site) | :refuel(site) | :mend(site, _) => site
  }
}

// A job that could be done now, or once a site can be reached if it's blocked. Refueling has a
// `run`, and its hours are those of all the trips.
pub data OpenJob { job: Job, hours: WholeHours, is_blocked: Bool, run: FuelRun? = none }

pub fn work_hours(group: [OpenJob]) -> Int { group.sum(open => open.hours) }

pub fn open_jobs(board: Board, now: Moment) -> List<OpenJob> {
  claim every open: OpenJob {
    result.has(open)
      == any site in board.sites { is_open(open, board, site, counted_on(board, now), now) }
  }

  sent = counted_on(board, now)
  board.sites.flat_map(site => jobs_at(board, site, sent, now))
}

// Whether a site needs this job, which takes that long, and is blocked just if it can't be reached.
spec fn is_open(open: OpenJob, board: Board, site: Site, sent: [Booking], now: Moment) -> Bool {
  is_unreachable = site.stage == :unreachable
  open.job.site() == site.id and match open.job {
    :repair(_) => site.stage != :repaired
      and open.run is none
      and open.hours == site.repair_hours
      and open.is_blocked == is_unreachable
    :refuel(_) => fuel_run(site, sent, now) is some(run)
      and open.run == run
      and open.hours == run.trips * run.trip_hours
      and open.is_blocked == is_unreachable
    :mend(_, source) => (any link in site.links {
      link.source == source and link.is_cut and open.hours == link.repair_hours
    })
      and open.run is none
      and open.is_blocked
        == (is_unreachable
          or any other in board.sites { other.id == source and other.stage == :unreachable })
  }
}

fn jobs_at(board: Board, site: Site, sent: [Booking], now: Moment) -> List<OpenJob> {
  claim every open: OpenJob { result.has(open) == is_open(open, board, site, sent, now) }

  is_blocked = site.stage == :unreachable
  var found = List<OpenJob>()
  if site.stage != :repaired {
    found.push(OpenJob { job: :repair(site.id), hours: site.repair_hours, is_blocked })
  }

  if fuel_run(site, sent, now) is some(run) {
    hours = run.trips * run.trip_hours
    found.push(OpenJob { job: :refuel(site.id), hours, is_blocked, run })
  }

  // A crew needs to get to both ends of a link.
  for at, link in site.links {
    invariant every open: OpenJob {
      found.has(open) == is_open(open, board, Site { ..site, links: site.links[..at] }, sent, now)
    }

    if not link.is_cut { continue }
    found.push(OpenJob {
      job: :mend(site.id, link.source),
      hours: link.repair_hours,
      is_blocked: is_blocked or board.site(link.source)?.stage == :unreachable,
    })
  }

  found
}
