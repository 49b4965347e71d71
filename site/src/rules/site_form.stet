// A site as it's being typed in, and how that's turned back into a site.
import ./merging { newest, newest_items, newest_links }
import ./sites { Generator, Power, Site, SiteId, VillageId, WholeHours }

pub type FuelHours = Decimal(2)
pub type PowerSource = grid | generator
pub data BadFuel { tank_hours: WholeHours }

// The fields after `site` stand in for its power.
pub data SiteForm {
  site: Site,
  source: PowerSource = :grid,
  fuel_hours: FuelHours? = none,
  tank_hours: WholeHours = 72,
  trip_hours: WholeHours = 2,
}

pub fn SiteForm.new(site: Site, now: Moment) -> SiteForm {
  (:generator(generator), some(minutes)) = (site.power, site.fuel_left(now))
    else return SiteForm { site }

  SiteForm {
    site,
    source: :generator,
    fuel_hours: FuelHours.units((minutes * 100).ceil_div(60)),
    tank_hours: generator.tank_hours,
    trip_hours: generator.trip_hours,
  }
}

// Fuel burns while a form is open, and another tab may change the site. So only the fields that
// differ from when the form was `opened` are written over the `current` site.
pub fn SiteForm.applied_to(self, current: Site, opened: SiteForm, now: Moment) -> Site {
  // Saving a form whose power wasn't touched always works, and neither adds fuel nor loses any.
  claim if (@source, @fuel_hours, @tank_hours)
      == (opened.source, opened.fuel_hours, opened.tank_hours) {
    succeeds and result.fuel_left(now) == current.fuel_left(now)
  }

  // The clock may be wrong, so unless the stage changes, that holds at every other moment too.
  claim if (@source, @fuel_hours, @tank_hours, @site.stage)
      == (opened.source, opened.fuel_hours, opened.tank_hours, opened.site.stage) {
    succeeds and every moment: Moment { result.fuel_left(moment) == current.fuel_left(moment) }
  }

  // Fuel that differs from what the form opened with counts from now, rounded down to the minute.
  claim if succeeds
      and @fuel_hours != opened.fuel_hours
      and result.fuel_left(now) is some(minutes) {
    @fuel_hours is some(hours) and minutes == hours.units * 60 / 100
  }

  // Of the fields that decide who has signal, it saves those that were changed, and no others.
  claim if succeeds {
    result.id == current.id
      and result.stage == (if @site.stage == opened.site.stage { current } else { @site }).stage
      and result.is_gateway
        == (if @site.is_gateway == opened.site.is_gateway { current } else { @site }).is_gateway
  }

  // That goes for each village and each link by itself, and for whether the link is broken.
  claim if succeeds {
    every id: VillageId {
      is_merged(result, @site, opened.site, current, site => site.villages.has(id))
    }
  }

  claim if succeeds {
    every id: SiteId {
      is_merged(
        result,
        @site,
        opened.site,
        current,
        site => site.links.any(link => link.source == id),
      )
    }
  }

  claim if succeeds {
    every link in result.links {
      is_merged(result, @site, opened.site, current, site => is_cut_from(site, link.source))
    }
  }

  latest = SiteForm(current, now)
  (typed, was) = (@site, opened.site)
  merged = SiteForm {
    site: Site {
      ..current,
      name: newest(typed.name, was.name, current.name).trim(),
      stage: newest(typed.stage, was.stage, current.stage),
      repair_hours: newest(typed.repair_hours, was.repair_hours, current.repair_hours),
      is_gateway: newest(typed.is_gateway, was.is_gateway, current.is_gateway),
      links: newest_links(typed.links, was.links, current.links),
      villages: newest_items(typed.villages, was.villages, current.villages),
      crew: newest(typed.crew, was.crew, current.crew).trim(),
      notes: newest(typed.notes, was.notes, current.notes).trim(),
    },
    source: newest(@source, opened.source, latest.source),
    fuel_hours: newest(@fuel_hours, opened.fuel_hours, latest.fuel_hours),
    tank_hours: newest(@tank_hours, opened.tank_hours, latest.tank_hours),
    trip_hours: newest(@trip_hours, opened.trip_hours, latest.trip_hours),
  }

  // The gauge is read again only if the fuel was changed, the generator may start or stop, or the
  // old reading wouldn't fit in the tank.
  if current.power is :generator(generator)
      and (merged.source, merged.site.stage, @fuel_hours)
        == (PowerSource.generator, current.stage, opened.fuel_hours)
      and generator.fuel <= merged.tank_hours * 60 {
    (tank_hours, trip_hours) = (merged.tank_hours, merged.trip_hours)
    return Site {
      ..merged.site,
      power: :generator(Generator { ..generator, tank_hours, trip_hours }),
    }
  }

  Site { ..merged.site, power: merged.power(now) }
}

// Whether a fact about the saved site is as it was typed, or else as it stood if it wasn't touched.
spec fn is_merged(
  saved: Site,
  typed: Site,
  was: Site,
  current: Site,
  fact: fn(Site) -> Bool,
) -> Bool {
  fact(saved) == if fact(typed) == fact(was) { fact(current) } else { fact(typed) }
}

spec fn is_cut_from(site: Site, source: SiteId) -> Bool {
  site.links.first_where(link => link.source == source) is some(link) and link.is_cut
}

fn SiteForm.power(self, now: Moment) -> Power {
  if @source == :grid { return :grid }
  (tank_hours, trip_hours) = (@tank_hours, @trip_hours)
  hundredths = @fuel_hours?.units else fail BadFuel { tank_hours }
  if not 0 <= hundredths <= tank_hours * 100 { fail BadFuel { tank_hours } }
  :generator(Generator { fuel: hundredths * 60 / 100, read_at: now, tank_hours, trip_hours })
}
