// Which villages the live sites reach, and how many people that is.
import ./hours { Hour, Hours, horizon, no_hours }
import ./sites { Site, Village, VillageId }

pub type Coverage { by_village: Map<VillageId, Hours> }

// `live` has the hours in which each of the sites is live.
pub fn Coverage.new(sites: [Site], live: [Hours]) -> Coverage {
  require live.size == sites.size
  claim every village: VillageId {
    every hour in 0..horizon {
      result.hours(village).has(hour) == is_served(village, hour, sites, live)
    }
  }

  var coverage = Coverage { by_village: Map() }
  for at, site in sites {
    invariant every village: VillageId {
      every hour in 0..horizon {
        coverage.hours(village).has(hour) == is_served(village, hour, sites[..at], live)
      }
    }

    coverage.add(site.villages, live[at])
  }

  coverage
}

pub spec fn is_served(village: VillageId, hour: Hour, sites: [Site], live: [Hours]) -> Bool {
  any at in 0..min(sites.size, live.size) { live[at].has(hour) and sites[at].villages.has(village) }
}

// The hours in which a village has signal.
pub fn Coverage.hours(self, village: VillageId) -> Hours { @by_village.get(village) else no_hours }

fn Coverage.add(edit self, villages: [VillageId], live: Hours) {
  claim every village: VillageId {
    every hour in 0..horizon {
      @hours(village).has(hour)
        == ((old self).hours(village).has(hour) or (villages.has(village) and live.has(hour)))
    }
  }

  for at, served in villages {
    invariant every village: VillageId {
      every hour in 0..horizon {
        @hours(village).has(hour)
          == ((old self).hours(village).has(hour)
            or (villages[..at].has(village) and live.has(hour)))
      }
    }

    @by_village[served] = @hours(served).union(live)
  }
}
