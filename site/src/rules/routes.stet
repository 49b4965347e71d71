// Finds the least work that would make each site live. A route of several jobs is a group that only
// helps together, which looking at one job at a time would never find.
import ./agenda { Agenda }
import ./hours { Hour, Hours }
import ./jobs { OpenJob, work_hours }
import ./outlook { Outlook }
import ./sites { Site }
import ./uptime { link_hours, site_hours }

pub type Route = List<OpenJob>

// One way for signal to pass through a site: the work that's needed there and on one link, and the
// hours for which that would do. The source is a position on the board, or none for a gateway.
type Way { source: Size?, work: Route, cost: Int, hours: Hours }

pub type Router { ways_by_site: List<List<Way>> }

// Routes use only the `allowed` jobs. Those that the outlook has started cost nothing more.
pub fn Router.new(outlook: Outlook, allowed: [OpenJob]) -> Router {
  Router { ways_by_site: outlook.board.sites.map(site => ways_through(outlook, site, allowed)) }
}

// A route for each site, in the board's order, or none where nothing makes it live at that hour.
pub fn Router.cheapest(self, hour: Hour) -> List<Route?> {
  var best: List<Route?> = List.filled(@ways_by_site.size, none)
  var costs = List.filled(@ways_by_site.size, 0)
  loop {
    var has_improved = false
    for at, ways in @ways_by_site {
      for way in ways {
        if not way.hours.has(hour) { continue }
        upstream = if way.source is some(source) { best[source] else continue } else { Route() }
        cost = way.cost + if way.source is some(source) { costs[source] } else { 0 }
        if best[at] is not none and costs[at] <= cost { continue }
        best[at] = upstream + way.work
        costs[at] = cost
        has_improved = true
      }
    }

    if not has_improved { return best }
  }
}

fn ways_through(outlook: Outlook, site: Site, allowed: [OpenJob]) -> List<Way> {
  here = allowed.filter(open => open.job.site() == site.id)
  repair = here.filter(open => open.job is :repair(_))
  trip = here.filter(open => open.job is :refuel(_))
  without_fuel = ways_after(outlook, site, repair, here)
  if trip.is_empty() { return without_fuel }
  without_fuel + ways_after(outlook, site, repair + trip, here)
}

fn ways_after(outlook: Outlook, site: Site, work: [OpenJob], here: [OpenJob]) -> List<Way> {
  hours = site_hours(site, agenda_with(outlook, work))
  if site.is_gateway {
    return [Way { source: none, work, cost: work_hours(work), hours }]
  }

  site.links.filter_map(link => {
    source = try outlook.board.position(link.source)
    mending = here.filter(open => open.job == :mend(site.id, link.source))
    carries = link_hours(site, link, agenda_with(outlook, mending))
    cost = work_hours(mending) + work_hours(work)
    Way { source, work: mending + work, cost, hours: hours.intersection(carries) }
  })
}

fn agenda_with(outlook: Outlook, work: [OpenJob]) -> Agenda {
  outlook.agenda.with_more(started: work.map(open => open.job))
}
