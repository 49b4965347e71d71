// The fuel trips that keep one generator running for the 48 hours.
import ./bookings { Booking, end_of }
import ./hours { finish, horizon }
import ./sites { Site, WholeHours, max_hours }

// Times are in minutes from now. Each trip fills the tank, and the next arrives as that runs out.
pub data FuelRun { trips: Int, first_arrival: Int, trip_hours: WholeHours, tank_hours: WholeHours }

// Trips are counted from 0.
pub spec fn arrival(run: FuelRun, trip: Int) -> Int {
  run.first_arrival + trip * run.tank_hours * 60
}

// How long the first truck can wait before it leaves.
pub fn FuelRun.slack(self) -> Duration { 1m * max(0, @first_arrival - @trip_hours * 60) }

// A `booked` trip fills the tank as it arrives, so the run has only the trips after those.
pub fn fuel_run(site: Site, booked: [Booking], now: Moment) -> FuelRun? {
  spec runs_dry = dry_at(site, booked, burns_from(site, booked), now)

  // There's one exactly if the tank would run dry before hour 48, however full it is.
  claim (result is not none) == (runs_dry is some(dry) and dry < horizon * 60)

  // The first trip arrives just as the tank runs dry, or as soon after that as a truck can.
  claim if result is some(run) {
    site.power is :generator(generator)
      and runs_dry is some(dry)
      and run.first_arrival == max(dry, min(generator.trip_hours, horizon - 1) * 60)
      and (run.trip_hours, run.tank_hours) == (generator.trip_hours, generator.tank_hours)
  }

  // It counts every trip that arrives before hour 48, and no other.
  claim if result is some(run) {
    run.trips >= 1 and arrival(run, run.trips - 1) < horizon * 60 <= arrival(run, run.trips)
  }

  // However small the tank and long the trip, the work is never more than a job can hold.
  claim if result is some(run) { run.trips * run.trip_hours <= max_hours }

  :generator(generator) = site.power else return none
  repair = end_of(booked, :repair(site.id)) else (finish(site.repair_hours) * 60)
  dry = try dry_at(site, booked, if site.stage == :repaired { 0 } else { repair }, now)
  if dry >= horizon * 60 { return none }

  first_arrival = max(dry, finish(generator.trip_hours) * 60)
  FuelRun {
    trips: (horizon * 60 - first_arrival).ceil_div(generator.tank_hours * 60),
    first_arrival,
    trip_hours: generator.trip_hours,
    tank_hours: generator.tank_hours,
  }
}

// When a generator starts. At a damaged site whose repair isn't booked, that's if it starts now.
spec fn burns_from(site: Site, booked: [Booking]) -> Int {
  if site.stage == :repaired { return 0 }
  end_of(booked, :repair(site.id)) else (min(site.repair_hours, horizon - 1) * 60)
}

// The minutes until the tank is dry for good, if it burns from `start` and gets the booked trips.
pub fn dry_at(site: Site, booked: [Booking], start: Int, now: Moment) -> Int? {
  claim (result is none) == (site.power is :grid)

  // That's when the fuel that's there runs out, or else when the last trip's does.
  claim if result is some(dry)
      and site.power is :generator(generator)
      and site.fuel_left(now) is some(fuel) {
    spec tank = generator.tank_hours * 60
    dry >= start + fuel
      and (every trip in booked {
        trip.job != :refuel(site.id) or dry >= max(trip.ends, start) + tank
      })
      and (dry == start + fuel or any trip in booked {
        trip.job == :refuel(site.id) and dry == max(trip.ends, start) + tank
      })
  }

  (:generator(generator), some(fuel)) = (site.power, site.fuel_left(now)) else return none
  var dry = start + fuel
  for trip in booked {
    if trip.job == :refuel(site.id) {
      dry = max(dry, max(trip.ends, start) + generator.tank_hours * 60)
    }
  }

  dry
}
