// The fuel trips that keep one generator running for the 48 hours.
import ./bookings { Booking, end_of }
import ./hours { finish, horizon }
import ./sites { Site, WholeHours, max_hours }
import ./tanks { dry_at }

// Times are in minutes from now. Each trip fills the tank, and the next arrives as that runs out.
// So they're a tank apart, unless they go around a truck that has been sent and is late.
pub data FuelRun {
  trips: Int,
  first_arrival: Int,
  trip_hours: WholeHours,
  tank_hours: WholeHours,
  goes_around: Bool,
}

// How long the first truck can wait before it leaves.
pub fn FuelRun.slack(self) -> Duration { 1m * max(0, @first_arrival - @trip_hours * 60) }

pub fn fuel_run(site: Site, booked: [Booking], now: Moment) -> FuelRun? {
  spec listed = arrivals(site, booked, now)

  // It counts every trip that's needed, and no other.
  claim (result is none) == listed.is_empty()
  claim if result is some(run) {
    site.power is :generator(generator)
      and (run.trips, run.first_arrival) == (listed.size, listed[0])
      and (run.trip_hours, run.tank_hours) == (generator.trip_hours, generator.tank_hours)
  }

  // However small the tank and long the trip, the work is never more than a job can hold.
  claim if result is some(run) { run.trips * run.trip_hours <= max_hours }

  // With no late truck, there's one exactly if the tank would run dry for good before hour 48. Its
  // trips begin then, or as soon after that as a truck can come, and are a tank apart.
  spec runs_dry = dry_at(site, booked, supposed_start(site, booked), now)
  claim if is_prompt(site, booked) {
    (result is not none) == (runs_dry is some(dry) and dry < horizon * 60)
  }

  claim if is_prompt(site, booked) and result is some(run) and runs_dry is some(dry) {
    spec after_last = run.first_arrival + run.trips * run.tank_hours * 60
    run.first_arrival == max(dry, min(run.trip_hours, horizon - 1) * 60)
      and after_last - run.tank_hours * 60 < horizon * 60 <= after_last
      and not run.goes_around
  }

  :generator(generator) = site.power else return none
  times = arrivals(site, booked, now)
  (first, last) = (try times.first(), try times.last())
  FuelRun {
    trips: times.size,
    first_arrival: first,
    trip_hours: generator.trip_hours,
    tank_hours: generator.tank_hours,
    goes_around: last - first > (times.size - 1) * generator.tank_hours * 60,
  }
}

// When each trip of a site's refueling job arrives. A `booked` trip fills the tank too.
pub fn arrivals(site: Site, booked: [Booking], now: Moment) -> List<Int> {
  claim every later in 0..result.size {
    every earlier in 0..later { result[earlier] < result[later] }
  }

  // From when a truck could get there until hour 48, one comes exactly when the tank would be dry.
  claim every minute: Int {
    result.has(minute)
      == (site.power is :generator(generator)
        and min(generator.trip_hours, horizon - 1) * 60 <= minute < horizon * 60
        and not has_fuel(site, booked, result, now, minute))
  }

  claim if site.power is :generator(generator) {
    result.size <= horizon - min(generator.trip_hours, horizon - 1)
  }

  // With no late truck, they begin once the tank is dry for good, and are a tank apart.
  claim if is_prompt(site, booked)
      and site.power is :generator(generator)
      and dry_at(site, booked, supposed_start(site, booked), now) is some(dry) {
    spec first = max(dry, min(generator.trip_hours, horizon - 1) * 60)
    spec tank = generator.tank_hours * 60
    first + result.size * tank >= horizon * 60
      and every at, minute in result { minute == first + at * tank }
  }

  (:generator(generator), some(fuel)) = (site.power, site.fuel_left(now)) else return []
  repair = end_of(booked, :repair(site.id)) else (finish(site.repair_hours) * 60)
  start = if site.stage == :repaired { 0 } else { repair }
  tank = generator.tank_hours * 60
  fills = booked.filter(trip => trip.job == :refuel(site.id)).map(trip => max(trip.ends, start))

  var times = List<Int>(), due = max(start + fuel, finish(generator.trip_hours) * 60)
  spec soonest = finish(generator.trip_hours) * 60
  while due < horizon * 60 {
    invariant due >= start + fuel
      and due >= soonest + times.size * 60
      and soonest + times.size * 60 < (horizon + 1) * 60
    invariant every minute in times { soonest <= minute < horizon * 60 and minute + tank <= due }

    invariant every minute: Int {
      if soonest <= minute < due {
        times.has(minute) == not has_fuel(site, booked, times, now, minute)
      }
    }

    invariant if is_prompt(site, booked) {
      spec first = times.first() else due
      (first == max(start + fuel, soonest) or any filled in fills { first == filled + tank })
        and (times.is_empty() or every filled in fills { filled + tank <= first })
        and due == first + times.size * tank
        and every at, minute in times { minute == first + at * tank }
    }

    if fills.first_where(filled => filled <= due < filled + tank) is some(filled) {
      due = filled + tank
    } else {
      times.push(due)
      due += tank
    }
  }

  times
}

// Whether fuel is left as this minute begins, of the tank's own, a booked trip's or an earlier
// one's.
pub spec fn has_fuel(
  site: Site,
  booked: [Booking],
  planned: [Int],
  now: Moment,
  minute: Int,
) -> Bool {
  (:generator(generator), some(fuel)) = (site.power, site.fuel_left(now)) else return true
  (start, tank) = (supposed_start(site, booked), generator.tank_hours * 60)
  minute < start + fuel
    or (any trip in booked {
      trip.job == :refuel(site.id)
        and max(trip.ends, start) <= minute < max(trip.ends, start) + tank
    })
    or any filled in planned { filled < minute < filled + tank }
}

// Whether each trip that's booked for a site arrives as soon as the ranking says a new one could.
// The ranking gives a long trip the last hour, so this isn't the schedule's test, which is in Tank.
pub spec fn is_prompt(site: Site, booked: [Booking]) -> Bool {
  every trip in booked {
    if trip.job == :refuel(site.id) and site.power is :generator(generator) {
      trip.ends <= min(generator.trip_hours, horizon - 1) * 60
    }
  }
}

// When the ranking supposes that a generator starts. A repair that isn't booked is taken to begin
// now, whether or not anyone will do it.
spec fn supposed_start(site: Site, booked: [Booking]) -> Int {
  if site.stage == :repaired { return 0 }
  end_of(booked, :repair(site.id)) else (min(site.repair_hours, horizon - 1) * 60)
}
