import ./samples { generator, noon, tower }
import ./sites { Power }

// How many trips there are, and how long the first can wait. A site with no repair is running.
fn trips_for(power: Power, repair_hours: Int? = none) -> (Int, Duration)? {
  var site = tower("Hub", power: power)
  if repair_hours is some(hours) {
    site = Site { ..site, stage: :assessed, repair_hours: hours }
  }

  fuel_run(site, [], noon).map(run => (run.trips, run.slack()))
}

test "a tank gets trips only if it would run dry before hour 48" {
  expect trips_for(:grid) is none
  expect trips_for(generator(48 * 60, tank_hours: 72)) is none
  expect trips_for(generator(48 * 60 - 1, tank_hours: 48)) == (1, 46h - 1m)
  expect trips_for(generator(42 * 60), repair_hours: 6) is none
  expect trips_for(generator(41 * 60), repair_hours: 6) == (1, 45h)
}

test "a trip that would arrive at hour 48 isn't counted, and one a minute sooner is" {
  expect trips_for(generator(480, tank_hours: 8)) == (5, 6h)
  expect trips_for(generator(479, tank_hours: 8)) == (6, 6h - 1m)
}

test "trucks can be on the road together, if a tank doesn't outlast the trip" {
  expect trips_for(generator(0, tank_hours: 1, trip_hours: 24)) == (24, 0s)
}

test "a trip or a repair that's longer than the 48 hours is given the last one" {
  expect trips_for(generator(0, tank_hours: 1, trip_hours: each(47, 48, 999))) == (1, 0s)
  expect trips_for(generator(0, tank_hours: 1), repair_hours: 168) == (1, 45h)
  expect trips_for(generator(60, tank_hours: 1), repair_hours: 168) is none
}

test "trips come before a sent truck only if the tank would be dry and they can get there first" {
  (fuel_hours, sent_hour, expected): (Int, Int, List<Int>) = each(
    (10, 4, [16, 28, 40]),
    (10, 10, [22, 34, 46]),
    (10, 14, [10, 26, 38]),
    (10, 47, [10, 22, 34, 46]),
    (0, 6, [18, 30, 42]),
    (0, 7, [6, 19, 31, 43]),
  )
  hub = tower("Hub", power: generator(fuel_hours * 60, tank_hours: 12, trip_hours: 6))
  sent = Booking { job: :refuel(hub.id), ends: sent_hour * 60 }
  expect arrivals(hub, [sent], noon) == expected.map(hour => hour * 60)
}
