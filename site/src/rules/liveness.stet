// What "live" means, now and in the hours ahead. These definitions never run. They're what the
// claims hold the forecast to, so don't write them in terms of its code.
import ./board { Board }
import ./bookings { Booking, end_of }
import ./hours { Hour, horizon }
import ./jobs { Job }
import ./sites { Link, Site, VillageId, WholeHours }
import ./trips { arrivals }

// A Moment can't pass the year 20,000, so nothing can be forecast from just before that.
pub const latest_now = Moment.from_seconds(500_000_000_000)

// This is the brief's rule. A site is live if it's repaired and has power, and either has its own
// line to the main network or has an uncut link from a live site. `length` limits the chain.
pub spec fn is_connected(board: Board, at: Int, now: Moment, length: Int) -> Bool {
  decreases max(length, 0)

  if length <= 0 or not 0 <= at < board.sites.size { return false }
  site = board.sites[at]
  is_fed = any link in site.links {
    not link.is_cut
      and board.position(link.source) is some(source)
      and is_connected(board, source, now, length - 1)
  }

  site.stage == :repaired and site.has_power(now) and (site.is_gateway or is_fed)
}

pub spec fn is_live(board: Board, at: Int, now: Moment) -> Bool {
  any length: Int { is_connected(board, at, now, length) }
}

// Whether signal arrives at a site, whatever state that's in.
pub spec fn gets_signal(board: Board, site: Site, now: Moment) -> Bool {
  site.is_gateway or any link in site.links {
    not link.is_cut and board.position(link.source) is some(source) and is_live(board, source, now)
  }
}

// The same rule at a later hour, if the `booked` work ends when it says, the `started` jobs begin
// now, and each is marked done on time.
pub spec fn will_connect(
  board: Board,
  booked: [Booking],
  started: [Job],
  at: Int,
  now: Moment,
  hour: Hour,
  length: Int,
) -> Bool {
  decreases max(length, 0)

  if length <= 0 or not 0 <= at < board.sites.size { return false }
  site = board.sites[at]
  is_fed = any link in site.links {
    will_carry(site, link, booked, started, hour)
      and board.position(link.source) is some(source)
      and will_connect(board, booked, started, source, now, hour, length - 1)
  }

  will_work(site, booked, started, now, hour) and (site.is_gateway or is_fed)
}

pub spec fn will_be_live(
  board: Board,
  booked: [Booking],
  started: [Job],
  at: Int,
  now: Moment,
  hour: Hour,
) -> Bool {
  any length: Int { will_connect(board, booked, started, at, now, hour, length) }
}

// The people who have signal at a moment. Each village counts once.
pub spec fn people_served(board: Board, now: Moment) -> Int {
  board.villages.sum(village => if has_signal(board, village.id, now) { village.people } else { 0 })
}

pub spec fn has_signal(board: Board, village: VillageId, now: Moment) -> Bool {
  any at in 0..board.sites.size {
    is_live(board, at, now) and board.sites[at].villages.has(village)
  }
}

// The person-hours of signal in the next 48 hours, if the `started` jobs begin now.
pub spec fn service(board: Board, booked: [Booking], started: [Job], now: Moment) -> Int {
  opaque

  board.villages.sum(
    village => village.people * hours_served(board, booked, started, village.id, now)
  )
}

// The person-hours that `more` jobs add to those that have been started.
pub spec fn gain(board: Board, booked: [Booking], started: [Job], more: [Job], now: Moment) -> Int {
  service(board, booked, started + more, now) - service(board, booked, started, now)
}

pub spec fn hours_served(
  board: Board,
  booked: [Booking],
  started: [Job],
  village: VillageId,
  now: Moment,
) -> Int {
  range_list(0, horizon).count(hour => will_have_signal(board, booked, started, village, now, hour))
}

pub spec fn will_have_signal(
  board: Board,
  booked: [Booking],
  started: [Job],
  village: VillageId,
  now: Moment,
  hour: Hour,
) -> Bool {
  any at in 0..board.sites.size {
    will_be_live(board, booked, started, at, now, hour) and board.sites[at].villages.has(village)
  }
}

pub spec fn will_carry(
  site: Site,
  link: Link,
  booked: [Booking],
  started: [Job],
  hour: Hour,
) -> Bool {
  not link.is_cut
    or (done_at(:mend(site.id, link.source), link.repair_hours, booked, started) is some(fixed)
      and fixed <= hour * 60)
}

pub spec fn will_be_sound(
  site: Site,
  booked: [Booking],
  started: [Job],
  now: Moment,
  hour: Hour,
) -> Bool {
  after_repair(site, booked, started, now, hour).stage == :repaired
}

pub spec fn will_work(
  site: Site,
  booked: [Booking],
  started: [Job],
  now: Moment,
  hour: Hour,
) -> Bool {
  opaque

  later = after_repair(site, booked, started, now, hour)

  // A booked trip fills the tank as it arrives, and none of that burns before the repair ends.
  has_booked_fuel = any trip in booked {
    filled = max(trip.ends, repaired_at(site, booked, started) else 0)
    trip.job == :refuel(site.id) and runs_on_fill(later, filled, now, hour)
  }

  // A job's fuel comes only by the trips that it lists.
  has_planned_fuel = started.has(:refuel(site.id))
    and any filled in arrivals(site, booked, now) { runs_on_fill(later, filled, now, hour) }

  later.stage == :repaired
    and (later.has_power(now + 1h * hour) or has_booked_fuel or has_planned_fuel)
}

spec fn runs_on_fill(site: Site, filled: Int, now: Moment, hour: Hour) -> Bool {
  0 <= filled <= hour * 60 and site.refueled(now + 1m * filled).has_power(now + 1h * hour)
}

// The site as a dispatcher would have left it by then, using the page's own button.
spec fn after_repair(
  site: Site,
  booked: [Booking],
  started: [Job],
  now: Moment,
  hour: Hour,
) -> Site {
  repair = repaired_at(site, booked, started) else return site
  if repair <= hour * 60 { site.at_stage(:repaired, now + 1m * repair) } else { site }
}

spec fn repaired_at(site: Site, booked: [Booking], started: [Job]) -> Int? {
  if site.stage == :repaired { return none }
  done_at(:repair(site.id), site.repair_hours, booked, started)
}

// In minutes. A job that starts now, and would finish past the horizon, is given the last hour.
// Booked work never is.
spec fn done_at(job: Job, hours: WholeHours, booked: [Booking], started: [Job]) -> Int? {
  if end_of(booked, job) is some(end) { return end }
  if started.has(job) { min(hours, horizon - 1) * 60 } else { none }
}
