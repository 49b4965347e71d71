// Finds the least work that would connect each site. A route of several jobs is a group that only
// helps together, which looking at one job at a time would never find.
import ./hours { horizon }
import ./jobs { Job, OpenJob, work_hours }
import ./outlook { Outlook }
import ./sites { Site }

pub type Route = List<OpenJob>

// Whether a route only has to bring signal, or has to have the fuel to keep it for two days too.
pub type Aim = connect | last

// Returns a route for each site, in the board's order, which is none if `allowed` isn't enough.
// Jobs that the outlook has already started cost nothing, and are left out.
pub fn cheapest_routes(outlook: Outlook, allowed: [OpenJob], aim: Aim) -> List<Route?> {
  sites = outlook.board.sites
  ways = sites.map(site => ways_in(outlook, site, allowed, aim))
  var best: List<Route?> = List.filled(sites.size, none)
  loop {
    var has_improved = false
    for at in 0..sites.size {
      for way in ways[at] {
        upstream = if way.source is some(source) { best[source] else continue } else { Route() }
        if best[at] is some(known)
            and work_hours(known) <= work_hours(upstream) + work_hours(way.jobs) {
          continue
        }

        best[at] = upstream + way.jobs
        has_improved = true
      }
    }

    if not has_improved { return best }
  }
}

// One way for signal to enter a site, with the work that's needed at the site and on that link. The
// source is a position on the board, or none for the main network.
type Way { source: Size?, jobs: Route }

fn ways_in(outlook: Outlook, site: Site, allowed: [OpenJob], aim: Aim) -> List<Way> {
  on_site = work_on_site(outlook, site, allowed, aim) else return []
  if site.is_gateway { return [Way { source: none, jobs: on_site }] }
  site.links.filter_map(link => {
    source = try outlook.board.position(link.source)
    if not link.is_cut { return Way { source, jobs: on_site } }
    mending = try still_to_do(outlook, :mend(site.id, link.source), allowed)
    Way { source, jobs: mending + on_site }
  })
}

fn work_on_site(outlook: Outlook, site: Site, allowed: [OpenJob], aim: Aim) -> Route? {
  var work = Route()
  if site.stage != :repaired { work += try still_to_do(outlook, :repair(site.id), allowed) }
  fuel = site.fuel_left(outlook.now) else return work
  trip = still_to_do(outlook, :refuel(site.id), allowed)
  if fuel == 0 { return work + try trip }
  if aim == :last and fuel < horizon * 60 { work += trip else [] }
  work
}

fn still_to_do(outlook: Outlook, job: Job, allowed: [OpenJob]) -> Route? {
  if outlook.started.has(job) { return Route() }
  [try allowed.first_where(open => open.job == job)]
}
