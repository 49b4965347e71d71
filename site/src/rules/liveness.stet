// What "live" means, now and in the hours ahead. These definitions never run. They're what the
// claims hold the forecast to, so don't write them in terms of its code.
import ./agenda { SpecAgenda }
import ./board { Board }
import ./bookings { end_of }
import ./hours { Hour, horizon }
import ./jobs { Job }
import ./sites { Link, Site, VillageId, WholeHours }
import ./trips { arrivals }

// A Moment can't pass the year 20,000, so nothing can be forecast from just before that.
pub const latest_now = Moment.from_seconds(500_000_000_000)

// This is the brief's rule. A site is live if it's repaired and has power, and either has its own
// line to the main network or has an uncut link from a live site. `length` limits the chain.
pub spec fn is_connected(board: Board, at: Int, now: Moment, length: Int) -> Bool {
  decreases max(length, 0)

  if length <= 0 or not 0 <= at < board.sites.size { return false }
  site = board.sites[at]
  is_fed = any link in site.links {
    not link.is_cut
      and board.position(link.source) is some(source)
      and is_connected(board, source, now, length - 1)
  }

  site.stage == :repaired and site.has_power(now) and (site.is_gateway or is_fed)
}

pub spec fn is_live(board: Board, at: Int, now: Moment) -> Bool {
  any length: Int { is_connected(board, at, now, length) }
}

// Whether signal arrives at a site, whatever state that's in.
pub spec fn gets_signal(board: Board, site: Site, now: Moment) -> Bool {
  site.is_gateway or any link in site.links {
    not link.is_cut and board.position(link.source) is some(source) and is_live(board, source, now)
  }
}

// The same rule at a later hour, if each job on the agenda is marked done on time.
pub spec fn will_connect(
  board: Board,
  agenda: SpecAgenda,
  at: Int,
  hour: Hour,
  length: Int,
) -> Bool {
  decreases max(length, 0)

  if length <= 0 or not 0 <= at < board.sites.size { return false }
  site = board.sites[at]
  is_fed = any link in site.links {
    will_carry(site, link, agenda, hour)
      and board.position(link.source) is some(source)
      and will_connect(board, agenda, source, hour, length - 1)
  }

  will_work(site, agenda, hour) and (site.is_gateway or is_fed)
}

pub spec fn will_be_live(board: Board, agenda: SpecAgenda, at: Int, hour: Hour) -> Bool {
  any length: Int { will_connect(board, agenda, at, hour, length) }
}

// The people who have signal at a moment. Each village counts once.
pub spec fn people_served(board: Board, now: Moment) -> Int {
  board.villages.sum(village => if has_signal(board, village.id, now) { village.people } else { 0 })
}

pub spec fn has_signal(board: Board, village: VillageId, now: Moment) -> Bool {
  any at in 0..board.sites.size {
    is_live(board, at, now) and board.sites[at].villages.has(village)
  }
}

// The person-hours of signal in the next 48 hours.
pub spec fn service(board: Board, agenda: SpecAgenda) -> Int {
  opaque

  board.villages.sum(village => village.people * hours_served(board, agenda, village.id))
}

// The person-hours that `more` jobs add to the agenda's, if they start now.
pub spec fn gain(board: Board, agenda: SpecAgenda, more: [Job]) -> Int {
  service(board, agenda.with_jobs(more)) - service(board, agenda)
}

pub spec fn hours_served(board: Board, agenda: SpecAgenda, village: VillageId) -> Int {
  range_list(0, horizon).count(hour => will_have_signal(board, agenda, village, hour))
}

pub spec fn will_have_signal(
  board: Board,
  agenda: SpecAgenda,
  village: VillageId,
  hour: Hour,
) -> Bool {
  any at in 0..board.sites.size {
    will_be_live(board, agenda, at, hour) and board.sites[at].villages.has(village)
  }
}

pub spec fn will_carry(site: Site, link: Link, agenda: SpecAgenda, hour: Hour) -> Bool {
  not link.is_cut
    or (done_at(:mend(site.id, link.source), link.repair_hours, agenda) is some(fixed)
      and fixed <= hour * 60)
}

pub spec fn will_be_sound(site: Site, agenda: SpecAgenda, hour: Hour) -> Bool {
  after_repair(site, agenda, hour).stage == :repaired
}

pub spec fn will_work(site: Site, agenda: SpecAgenda, hour: Hour) -> Bool {
  opaque

  (later, now) = (after_repair(site, agenda, hour), agenda.now)

  // A booked trip fills the tank as it arrives, and none of that burns before the repair ends.
  has_booked_fuel = any trip in agenda.booked {
    filled = max(trip.ends, repaired_at(site, agenda) else 0)
    trip.job == :refuel(site.id) and runs_on_fill(later, filled, now, hour)
  }

  // A job's fuel comes only by the trips that it lists.
  has_planned_fuel = agenda.started.has(:refuel(site.id))
    and any filled in arrivals(site, agenda.booked, now) { runs_on_fill(later, filled, now, hour) }

  later.stage == :repaired
    and (later.has_power(now + 1h * hour) or has_booked_fuel or has_planned_fuel)
}

spec fn runs_on_fill(site: Site, filled: Int, now: Moment, hour: Hour) -> Bool {
  0 <= filled <= hour * 60 and site.refueled(now + 1m * filled).has_power(now + 1h * hour)
}

// The site as a dispatcher would have left it by then, using the page's own button.
spec fn after_repair(site: Site, agenda: SpecAgenda, hour: Hour) -> Site {
  repair = repaired_at(site, agenda) else return site
  if repair <= hour * 60 { site.at_stage(:repaired, agenda.now + 1m * repair) } else { site }
}

spec fn repaired_at(site: Site, agenda: SpecAgenda) -> Int? {
  if site.stage == :repaired { return none }
  done_at(:repair(site.id), site.repair_hours, agenda)
}

// In minutes. A job that starts now, and would finish past the horizon, is given the last hour.
// Booked work never is.
spec fn done_at(job: Job, hours: WholeHours, agenda: SpecAgenda) -> Int? {
  if end_of(agenda.booked, job) is some(end) { return end }
  if agenda.started.has(job) { min(hours, horizon - 1) * 60 } else { none }
}
