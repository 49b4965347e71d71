// A slow model of the forecast, in which a dispatcher marks each job done as it ends. It shares
// nothing with the forecast's code, so that one slip can't change both.
import ./board { Board }
import ./bookings { Booking }
import ./jobs { Job }
import ./samples { noon }
import ./sites { Site, SiteId }

// The board's sites that are live in each hour.
pub fn live_by_hour(board: Board, work: [Booking]) -> List<List<Site>> {
  var towers = copy board.sites, live = List<List<Site>>()
  for minute in 0..48 * 60 {
    now = noon + 1m * minute
    for booking in work {
      if booking.ends != minute { continue }
      edit site = towers[Int(booking.job.site()) - 1]
      site = marked_done(site, booking.job, now)
    }

    if minute % 60 != 0 { continue }
    live.push(board.sites.filter(site => walks_to_gateway(towers, site.id, now, [])))
  }

  live
}

pub fn people_by_hour(board: Board, work: [Booking]) -> List<Int> {
  live_by_hour(board, work).map(lit => {
    served = board.villages.filter(village => lit.any(site => site.villages.has(village.id)))
    served.sum(village => village.people)
  })
}

// The minutes at which a site needs a truck, besides those that are in the `work`. One arrives
// whenever a running generator is dry, once there's been time to get there.
pub fn trips_when_dry(site: Site, work: [Booking]) -> List<Int> {
  :generator(tank) = site.power else return []
  var tower = copy site, driven = List<Int>()
  here = work.filter(booking => booking.job.site() == site.id)
  for minute in 0..48 * 60 {
    now = noon + 1m * minute
    for booking in here.filter(booking => booking.ends == minute) {
      tower = marked_done(tower, booking.job, now)
    }

    is_dry = tower.stage == :repaired and not tower.has_power(now)
    if not is_dry or minute < min(tank.trip_hours, 47) * 60 { continue }
    tower = tower.refueled(now)
    driven.push(minute)
  }

  driven
}

fn marked_done(site: Site, job: Job, now: Moment) -> Site {
  match job {
    :repair(_) => site.at_stage(:repaired, now)
    :mend(_, source) => site.with_link_mended(source)
    :refuel(_) => site.refueled(now)
  }
}

// This tries every way upstream.
fn walks_to_gateway(towers: [Site], id: SiteId, now: Moment, passed: [SiteId]) -> Bool {
  site = towers[Int(id) - 1]
  if passed.has(id) or site.stage != :repaired or site.fuel_left(now) == 0 { return false }
  site.is_gateway or site.links.any(link => {
    not link.is_cut and walks_to_gateway(towers, link.source, now, passed + [id])
  })
}
