// The fuel trips that keep one generator running for the 48 hours.
import ./hours { finish, horizon }
import ./sites { Site, WholeHours, max_hours }

// Times are in minutes from now. Each trip fills the tank, and the next arrives as that runs out.
pub data FuelRun { trips: Int, first_arrival: Int, trip_hours: WholeHours, tank_hours: WholeHours }

// Trips are counted from 0.
pub spec fn arrival(run: FuelRun, trip: Int) -> Int {
  run.first_arrival + trip * run.tank_hours * 60
}

// How long the first truck can wait before it leaves.
pub fn FuelRun.slack(self) -> Duration { 1m * max(0, @first_arrival - @trip_hours * 60) }

pub fn fuel_run(site: Site, now: Moment) -> FuelRun? {
  // There's one exactly if the tank would run dry before hour 48, however full it is.
  claim (result is not none) == (runs_dry(site, now) is some(dry) and dry < horizon * 60)

  // The first trip arrives just as the tank runs dry, or as soon after that as a truck can.
  claim if result is some(run) {
    site.power is :generator(generator)
      and runs_dry(site, now) is some(dry)
      and run.first_arrival == max(dry, min(generator.trip_hours, horizon - 1) * 60)
      and (run.trip_hours, run.tank_hours) == (generator.trip_hours, generator.tank_hours)
  }

  // It counts every trip that arrives before hour 48, and no other.
  claim if result is some(run) {
    run.trips >= 1 and arrival(run, run.trips - 1) < horizon * 60 <= arrival(run, run.trips)
  }

  // However small the tank and long the trip, the work is never more than a job can hold.
  claim if result is some(run) { run.trips * run.trip_hours <= max_hours }

  (:generator(generator), some(fuel)) = (site.power, site.fuel_left(now)) else return none
  start = if site.stage == :repaired { 0 } else { finish(site.repair_hours) }
  dry = start * 60 + fuel
  if dry >= horizon * 60 { return none }

  first_arrival = max(dry, finish(generator.trip_hours) * 60)
  FuelRun {
    trips: (horizon * 60 - first_arrival).ceil_div(generator.tank_hours * 60),
    first_arrival,
    trip_hours: generator.trip_hours,
    tank_hours: generator.tank_hours,
  }
}

// The minutes until the tank is dry. At a damaged site, that's if its repair starts now.
spec fn runs_dry(site: Site, now: Moment) -> Int? {
  fuel = try site.fuel_left(now)
  if site.stage == :repaired { fuel } else { min(site.repair_hours, horizon - 1) * 60 + fuel }
}
