// How long a generator's fuel lasts, as trucks come to fill it. Times are in minutes from now.
import ./agenda { Agenda }
import ./bookings { Booking }
import ./sites { Site }
import ./uptime { sound_from }

// A tank whose next trip is being chosen. An update can make a sent truck so slow that another
// could beat it. Such a truck is `awaited`, and counts only once the fuel would last until it
// comes.
pub type Tank {
  pub readonly trip_length: Int,
  pub readonly runs_dry: Int,
  starts: Int,
  capacity: Int,
  awaited: List<Int>,  // When each is expected, soonest first.
} where trip_length > 0

// There's none on the grid, or at a site whose repair isn't on the agenda, since those burn
// nothing.
pub fn tank_at(site: Site, agenda: Agenda) -> Tank? {
  claim if result is some(tank) {
    site.power is :generator(generator) and tank.trip_length == generator.trip_hours * 60
  }

  :generator(generator) = site.power else return none
  (starts, trip_length) = (try sound_from(site, agenda), generator.trip_hours * 60)
  sent = agenda.booked.filter(trip => trip.job == :refuel(site.id))
  unbeatable = sent.filter(trip => trip.ends <= trip_length)
  var tank = Tank {
    trip_length,
    runs_dry: try dry_at(site, unbeatable, starts, agenda.now),
    starts,
    capacity: generator.tank_hours * 60,
    awaited: sent.map(trip => trip.ends).filter(end => end > trip_length).sorted(),
  }

  tank.count_awaited_in_time()
  tank
}

// A trip adds fuel only after this. If the tank is ever full, that's one tank before it runs dry.
pub fn Tank.full_until(self) -> Int {
  if @runs_dry - @capacity >= @starts { @runs_dry - @capacity } else { 0 }
}

// When the first awaited truck is expected, which is after the tank runs dry.
pub fn Tank.next_awaited(self) -> Int? { @awaited.first() }

pub fn Tank.fill(edit self, arrival: Int) {
  claim @trip_length == old @trip_length

  @runs_dry = @dry_after(arrival)
  @count_awaited_in_time()
}

fn Tank.count_awaited_in_time(edit self) {
  claim @trip_length == old @trip_length

  while @next_awaited() is some(expected) and expected <= @runs_dry {
    @runs_dry = @dry_after(@awaited.remove(0))
  }
}

// None of a delivery burns before the generator starts.
fn Tank.dry_after(self, arrival: Int) -> Int { max(arrival, @starts) + @capacity }

// The minutes from now on for which a tank stands dry, before the trip that ends at `arrival`.
pub fn dry_before(arrival: Int, site: Site, agenda: Agenda) -> Int {
  start = sound_from(site, agenda) else return 0
  earlier = agenda.booked.filter(other => other.ends < arrival)
  max(0, arrival - (dry_at(site, earlier, start, agenda.now) else panic("a generator has a tank")))
}

// The minutes until the tank is dry for good, if it burns from `start` and gets the booked trips.
pub fn dry_at(site: Site, booked: [Booking], start: Int, now: Moment) -> Int? {
  claim (result is none) == (site.power is :grid)

  // That's when the fuel that's there runs out, or else when the last trip's does.
  claim if result is some(dry)
      and site.power is :generator(generator)
      and site.fuel_left(now) is some(fuel) {
    spec tank = generator.tank_hours * 60
    dry >= start + fuel
      and (every trip in booked {
        trip.job != :refuel(site.id) or dry >= max(trip.ends, start) + tank
      })
      and (dry == start + fuel or any trip in booked {
        trip.job == :refuel(site.id) and dry == max(trip.ends, start) + tank
      })
  }

  (:generator(generator), some(fuel)) = (site.power, site.fuel_left(now)) else return none
  var dry = start + fuel
  for trip in booked {
    if trip.job == :refuel(site.id) {
      dry = max(dry, max(trip.ends, start) + generator.tank_hours * 60)
    }
  }

  dry
}
