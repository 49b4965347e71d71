// When each site and link could carry signal, supposing that an agenda's work is done.
import ./agenda { Agenda }
import ./board { Board }
import ./bookings { Booking, end_of }
import ./drafts { has_sound_links }
import ./hours { Hour, Hours, between, during, finish, horizon, no_hours }
import ./jobs { Job }
import ./liveness { latest_now, will_carry, will_work }
import ./network { Feed, Node }
import ./sites { Link, Site, SiteId, WholeHours }
import ./trips { arrivals, fuel_run, has_fuel }

pub fn node_for(board: Board, site: Site, agenda: Agenda) -> Node {
  proved require agenda.now <= latest_now and not site.is_read_after(agenda.now)
  proved require has_sound_links(site, board.sites)
  claim describes(result, board, site, agenda)

  feeds = site.links.map(link => {
    source = board.position(link.source) else panic("a board has no link to a missing site")
    Feed { source, works: link_hours(site, link, agenda) }
  })

  Node { works: site_hours(site, agenda), is_gateway: site.is_gateway, feeds }
}

// Whether a node has the site and its links as they will be in each hour.
pub spec fn describes(node: Node, board: Board, site: Site, agenda: Agenda) -> Bool {
  node.is_gateway == site.is_gateway
    and (every hour in 0..horizon {
      node.works.has(hour) == will_work(site, agenda.as_spec(), hour)
    })
    and node.feeds.size == site.links.size
    and every at, link in site.links {
      board.position(link.source) == node.feeds[at].source and every hour in 0..horizon {
        node.feeds[at].works.has(hour) == will_carry(site, link, agenda.as_spec(), hour)
      }
    }
}

// The hours in which a site's equipment is sound, whether or not it has power.
pub fn sound_hours(site: Site, agenda: Agenda) -> Hours {
  during(sound_from(site, agenda) else return no_hours, horizon * 60)
}

pub fn link_hours(site: Site, link: Link, agenda: Agenda) -> Hours {
  claim result.has(0) == not link.is_cut
  claim every hour in 0..horizon {
    result.has(hour) == will_carry(site, link, agenda.as_spec(), hour)
  }

  if not link.is_cut { return between(0, horizon) }
  fixed = job_end(:mend(site.id, link.source), link.repair_hours, agenda)
  during(fixed else return no_hours, horizon * 60)
}

// The hours in which a site is both sound and powered.
pub fn site_hours(site: Site, agenda: Agenda) -> Hours {
  claim result.has(0) == (site.stage == :repaired and site.has_power(agenda.now))
  claim if agenda.now <= latest_now and not site.is_read_after(agenda.now) {
    every hour in 0..horizon { result.has(hour) == will_work(site, agenda.as_spec(), hour) }
  }

  // With the trips that it's offered, no site lacks fuel for longer than one truck takes to come.
  claim if site.power is :generator(generator)
      and (agenda.started.has(:refuel(site.id))
        or fuel_run(site, agenda.booked, agenda.now) is none) {
    every hour in min(generator.trip_hours, horizon - 1)..horizon {
      result.has(hour) == sound_hours(site, agenda).has(hour)
    }
  }

  prove every hour in 0..horizon {
    if agenda.now <= latest_now and not site.is_read_after(agenda.now) {
      will_work(site, agenda.as_spec(), hour) == runs(site, agenda, hour)
    }
  } by {
    works_while_it_runs(site, agenda, hour)
  }

  prove every hour in 0..horizon {
    if site.power is :generator(generator)
        and finish(generator.trip_hours) <= hour
        and fuel_run(site, agenda.booked, agenda.now) is none {
      has_fuel(site, agenda.booked, [], agenda.now, hour * 60)
    }
  } by {
    leaves_no_gap(site, agenda, hour)
  }

  start = sound_from(site, agenda) else return no_hours
  (:generator(generator), some(fuel)) =
    (site.power, site.fuel_left(agenda.now)) else return during(start, horizon * 60)

  powered = during(start, start + fuel)
    .union(delivered(site.id, agenda.booked, start, generator.tank_hours))
  if not agenda.started.has(:refuel(site.id)) { return powered }

  // The job's trips fill every gap from when a truck could get there, so their times don't matter.
  powered.union(during(max(start, finish(generator.trip_hours) * 60), horizon * 60))
}

// The hours in which a generator that starts at `start` runs on the fuel of a booked trip.
fn delivered(site: SiteId, booked: [Booking], start: Int, tank_hours: WholeHours) -> Hours {
  claim every hour in 0..horizon {
    result.has(hour) == is_delivered(site, booked, start, tank_hours, hour)
  }

  var powered = no_hours
  for trip in booked {
    if trip.job != :refuel(site) { continue }
    filled = max(trip.ends, start)
    powered = powered.union(during(filled, filled + tank_hours * 60))
  }

  powered
}

spec fn is_delivered(
  site: SiteId,
  booked: [Booking],
  start: Int,
  tank_hours: WholeHours,
  hour: Hour,
) -> Bool {
  any trip in booked {
    filled = max(trip.ends, start)
    trip.job == :refuel(site) and filled <= hour * 60 < filled + tank_hours * 60
  }
}

// What `will_work` comes to, in minutes from now.
pub spec fn runs(site: Site, agenda: Agenda, hour: Hour) -> Bool {
  start = sound_from(site, agenda) else return false
  (:generator(generator), some(fuel)) =
    (site.power, site.fuel_left(agenda.now)) else return start <= hour * 60
  start <= hour * 60 < start + fuel
    or is_delivered(site.id, agenda.booked, start, generator.tank_hours, hour)
    or (agenda.started.has(:refuel(site.id))
      and max(start, finish(generator.trip_hours) * 60) <= hour * 60)
}

pub proof fn works_while_it_runs(site: Site, agenda: Agenda, hour: Hour) {
  claim if agenda.now <= latest_now and not site.is_read_after(agenda.now) {
    will_work(site, agenda.as_spec(), hour) == runs(site, agenda, hour)
  }

  proof leaves_no_gap(site, agenda, hour)
}

// Once a truck could be there, the tank has fuel in each hour, or else a trip arrives just then.
proof fn leaves_no_gap(site: Site, agenda: Agenda, hour: Hour) {
  spec planned = arrivals(site, agenda.booked, agenda.now)
  claim if site.power is :generator(generator) and finish(generator.trip_hours) <= hour {
    planned.has(hour * 60) or has_fuel(site, agenda.booked, planned, agenda.now, hour * 60)
  }
}

// When a site's equipment is sound, and so its generator starts. These two are in minutes from now.
pub fn sound_from(site: Site, agenda: Agenda) -> Int? {
  if site.stage == :repaired { return 0 }
  job_end(:repair(site.id), site.repair_hours, agenda)
}

fn job_end(job: Job, job_hours: WholeHours, agenda: Agenda) -> Int? {
  if end_of(agenda.booked, job) is some(end) { return end }
  if agenda.started.has(job) { finish(job_hours) * 60 } else { none }
}
