// What dispatchers record about a site or a village.
import json { Json }

// These limits only catch slips of the finger, and keep sums far from overflow.
pub const max_hours = 999
pub const max_people = 10_000_000

pub type SiteId = distinct Int
pub type VillageId = distinct Int
pub type WholeHours = Int where 1 <= it <= max_hours, "Enter whole hours, from 1 to 999."
pub type People = Int where 0 <= it <= max_people, "Enter a number of people, up to 10 million."
pub type FuelMinutes = Int where 0 <= it <= max_hours * 60

pub table Stage | label: Str {
  unreachable   | "Unreachable"
  assessed      | "Assessed"
  assigned      | "Crew assigned"
  repaired      | "Repaired"
}

// `fuel` is what the tank held at `read_at`. A fuel truck takes `trip_hours` to get there.
pub data Generator {
  fuel: FuelMinutes,
  read_at: Moment,
  tank_hours: WholeHours,
  trip_hours: WholeHours,
} where fuel <= tank_hours * 60

pub type Power = grid | generator(Generator)

// A link carries signal one way, from `source` to the site that lists it.
pub data Link { key source: SiteId, is_cut: Bool = false, repair_hours: WholeHours = 4 }

pub data Village { key id: VillageId, name: Text, people: People }

pub data Site {
  key id: SiteId,
  name: Text,
  stage: Stage,
  power: Power = :grid,
  repair_hours: WholeHours = 4,
  is_gateway: Bool = false,  // Whether it has its own working line to the main network.
  links: List<Link> = [],
  villages: List<VillageId> = [],
  crew: Text = "",
  notes: Text = "",
}

pub Site is Json
pub Village is Json

// The minutes of fuel that are left, or none for a site on the grid. A generator runs whenever its
// site is repaired, even if that's cut off, and at no other time.
pub fn Site.fuel_left(self, now: Moment) -> FuelMinutes? {
  claim (result is none) == (@power is :grid)

  // No clock, however wrong, puts fuel back in the tank.
  claim if @power is :generator(generator) and result is some(left) { left <= generator.fuel }

  // A generator that isn't running burns nothing, and one that is loses a minute each minute.
  claim if @power is :generator(generator) {
    spec minutes_run = max(0, now.micros() - generator.read_at.micros()) / 60_000_000
    result
      == if @stage == :repaired { max(0, generator.fuel - minutes_run) } else { generator.fuel }
  }

  :generator(generator) = @power else return none
  if @stage != :repaired or now <= generator.read_at { return generator.fuel }
  max(0, generator.fuel - (now - generator.read_at) / 1m)
}

pub fn Site.has_power(self, now: Moment) -> Bool {
  claim if @power is :grid { result }
  claim if @power is :generator(generator) and @stage == :repaired and now >= generator.read_at {
    result == (now.micros() - generator.read_at.micros() < generator.fuel * 60_000_000)
  }

  @fuel_left(now) != 0
}

// Whether its gauge was read after `now`, which takes a clock that's wrong or has been set back.
pub fn Site.is_read_after(self, now: Moment) -> Bool {
  @power is :generator(generator) and generator.read_at > now
}

// A gauge can't really have been read later than now, so such a reading counts as made now. Waiting
// for its time to come would promise hours of power that aren't in the tank.
pub fn Site.as_of(self, now: Moment) -> Site {
  claim not result.is_read_after(now)
  claim if not @is_read_after(now) { identical(result, self) }
  claim identical(result, Site { ..self, power: result.power })
  claim result.fuel_left(now) == @fuel_left(now)

  :generator(generator) = @power else return self
  read_at = min(generator.read_at, now)
  Site { ..self, power: :generator(Generator { ..generator, read_at }) }
}

// The gauge is read first, since a change of stage may start or stop the generator.
pub fn Site.at_stage(self, stage: Stage, now: Moment) -> Site {
  claim identical(result, Site { ..self, stage, power: result.power })
  claim result.fuel_left(now) == @fuel_left(now)

  if @power is :generator(generator) and @fuel_left(now) is some(fuel) {
    return Site { ..self, stage, power: :generator(Generator { ..generator, fuel, read_at: now }) }
  }

  Site { ..self, stage }
}

pub fn Site.refueled(self, now: Moment) -> Site {
  claim if @power is :generator(generator) { result.fuel_left(now) == generator.tank_hours * 60 }
  claim identical(result, Site { ..self, power: result.power })

  :generator(generator) = @power else return self
  full = Generator { ..generator, fuel: generator.tank_hours * 60, read_at: now }
  Site { ..self, power: :generator(full) }
}

pub fn Site.with_link_mended(self, source: SiteId) -> Site {
  claim identical(result, Site { ..self, links: result.links }) and result.links.size == @links.size
  claim every at, link in @links {
    result.links[at] == if link.source == source { Link { ..link, is_cut: false } } else { link }
  }

  links = @links.map(link => Link { ..link, is_cut: link.is_cut and link.source != source })
  Site { ..self, links }
}
