// Short ways to build boards in tests.
import ./board { Board }
import ./sites { Generator, Link, Power, Site, SiteId, Stage, VillageId }

pub const noon = Moment.from_seconds(1_800_014_400)

pub fn generator(minutes: Int, tank_hours: Int = 48, trip_hours: Int = 2) -> Power {
  :generator(Generator { fuel: minutes, read_at: noon, tank_hours, trip_hours })
}

// Sites are numbered from 1 in the order that they're given to `board_of`, and so are villages.
pub fn tower(
  name: Str,
  stage: Stage = :repaired,
  fed_by: [Int] = [],
  cut_from: [Int] = [],
  serves: [Int] = [],
  power: Power = :grid,
  repair_hours: Int = 4,
  is_gateway: Bool = false,
) -> Site {
  intact = fed_by.map(number => Link { source: SiteId(number) })
  cut = cut_from.map(number => Link { source: SiteId(number), is_cut: true, repair_hours: 3 })
  villages = serves.map(number => VillageId(number))
  Site {
    id: SiteId(0),
    name,
    stage,
    power,
    repair_hours,
    is_gateway,
    links: intact + cut,
    villages,
  }
}

pub fn board_of(towers: [Site], populations: [Int] = []) -> Board {
  var board = Board()
  for site in towers { board.add_site(site) }
  for at, people in populations { board.add_village("Village {at + 1}", people) }

  // Links and villages can only be kept once everything that they name is on the board.
  for at, site in towers {
    villages = site.villages.map(number => VillageId(towers.size + Int(number)))
    board.update_site(Site { ..site, id: SiteId(at + 1), villages })
  }

  board
}
