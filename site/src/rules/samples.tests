// Short ways to build boards in tests.
import random
import ./board { Board }
import ./drafts { Draft }
import ./jobs { Job, open_jobs }
import ./outlook { Outlook }
import ./sending { obstacle }
import ./sites { Generator, Link, Power, Site, SiteId, Stage, Village, VillageId }
import ./teams { kind_for }

pub const noon = Moment.from_seconds(1_800_014_400)

pub fn generator(
  minutes: Int,
  tank_hours: Int = 48,
  trip_hours: Int = 2,
  read_at: Moment = noon,
) -> Power {
  :generator(Generator { fuel: minutes, read_at, tank_hours, trip_hours })
}

// Sites are numbered from 1 in the order that they're given to `board_of`, and so are villages.
pub fn tower(
  name: Str,
  stage: Stage = :repaired,
  fed_by: [Int] = [],
  cut_from: [Int] = [],
  serves: [Int] = [],
  power: Power = :grid,
  repair_hours: Int = 4,
  is_gateway: Bool = false,
) -> Site {
  intact = fed_by.map(number => Link { source: SiteId(number) })
  cut = cut_from.map(number => Link { source: SiteId(number), is_cut: true, repair_hours: 3 })
  villages = serves.map(number => VillageId(number))
  Site {
    id: SiteId(0),
    name,
    stage,
    power,
    repair_hours,
    is_gateway,
    links: intact + cut,
    villages,
  }
}

pub fn board_of(towers: [Site], populations: [Int] = []) -> Board {
  var board = Board()
  for site in towers { board.add_site(site) }
  for at, people in populations { board.add_village("Village {at + 1}", people) }

  // Links and villages can only be kept once everything that they name is on the board.
  for at, site in towers {
    villages = site.villages.map(number => VillageId(towers.size + Int(number)))
    board.update_site(Site { ..site, id: SiteId(at + 1), villages })
  }

  board
}

pub fn with_teams(board: Board, crews: [Str] = [], trucks: [Str] = []) -> Board {
  var next = copy board
  for name in crews { next.add_team(name, :crew) }
  for name in trucks { next.add_team(name, :truck) }
  next
}

// Teams are numbered from 1 too, with the crews first.
pub fn with_sent(board: Board, team: Int, job: Job, at: Moment = noon) -> Board {
  var next = copy board
  next.send(board.teams[team - 1].id, job, at)
  next
}

pub fn with_update(board: Board, team: Int, left: Duration, at: Moment = noon) -> Board {
  var next = copy board
  out = board.teams[team - 1]
  next.update_time(out.id, out.errand else panic("the team is free"), left / 1m, at)
  next
}

// A small, tangled board, which may have rings, cut links, dry tanks and overlapping towers.
pub fn random_board(seed: u64, size: Int = 7) -> Board {
  var dice = random.new(seed)
  var towers = List<Site>()
  for number in 1..=size {
    sources = List.filled_by(size, at => at + 1).filter(_ => dice.below(size) < 2)
    intact = sources.filter(_ => dice.below(4) > 0)
    towers.push(
      tower(
        "Site {number}",
        stage: Stage.all[min(dice.below(7), 3)],
        fed_by: intact,
        cut_from: sources.filter(source => not intact.has(source)),
        serves: List.filled_by(dice.below(3), _ => 1 + dice.below(size)),
        power: random_power(edit dice),
        repair_hours: 1 + dice.below(12),
        is_gateway: number == 1 or dice.below(10) == 0,
      )
    )
  }

  board_of(towers, List.filled_by(size, _ => dice.below(20) * 100))
}

// The board with up to three crews and three trucks. Some left a while ago, and may be overdue.
pub fn with_random_teams(board: Board, seed: u64) -> Board {
  var dice = random.new(seed), next = copy board
  for number in 0..dice.below(4) { next.add_team("Crew {number}", :crew) }
  for number in 0..dice.below(4) { next.add_team("Truck {number}", :truck) }
  for team in copy next.teams {
    jobs = open_jobs(next, noon).filter(open => {
      kind_for(open.job) == team.kind and obstacle(next, open.job) is none
    })

    if jobs.is_empty() or dice.below(2) == 0 { continue }
    next.send(team.id, jobs[dice.below(jobs.size)].job, noon - 1m * dice.below(300))
  }

  next
}

// Most of the teams that are out have radioed in, a while ago, with up to 72 hours to go.
pub fn with_random_updates(board: Board, seed: u64) -> Board {
  var dice = random.new(~seed), next = copy board
  for at, team in board.teams {
    if team.errand is none or dice.below(4) == 0 { continue }
    left = 1m * (1 + dice.below([6, 24, 72][dice.below(3)] * 60))
    next = with_update(next, at + 1, left, at: noon - 1m * dice.below(60))
  }

  next
}

fn random_power(edit dice: random.Rng) -> Power {
  if dice.below(2) == 0 { return :grid }
  tank_hours = 1 + dice.below(72)
  minutes = if dice.below(4) == 0 { 0 } else { dice.below(tank_hours * 60) }
  generator(minutes, tank_hours: tank_hours, trip_hours: 1 + dice.below(6))
}

// The site with its repair and its fuel trip taking several times as long.
pub fn slowed(site: Site, times: Int) -> Site {
  power: Power = match site.power {
    :grid => :grid
    :generator(tank) => :generator(Generator { ..tank, trip_hours: tank.trip_hours * times })
  }

  Site { ..site, power, repair_hours: site.repair_hours * times }
}

pub fn slowed_board(seed: u64, times: Int) -> Board {
  with_each_site(random_board(seed), site => slowed(site, times))
}

pub fn with_each_site(board: Board, changed: fn(Site) -> Site) -> Board {
  var next = copy board
  for site in board.sites { next.update_site(changed(site)) }
  next
}

// The board once every site has the grid, and all but the `skipped` ones are fixed.
pub fn in_the_end(board: Board, skipped: [SiteId]) -> Outlook {
  rebuilt = with_each_site(board, site => Site {
    ..site,
    stage: if skipped.has(site.id) { :assessed } else { :repaired },
    power: :grid,
    links: site.links.map(link => Link { ..link, is_cut: false }),
  })

  Outlook(rebuilt, noon)
}

pub fn people_in_the_end(board: Board, skipped: [SiteId]) -> Int {
  in_the_end(board, skipped).people_at(0)
}

// Sites are numbered from 1, and then so are villages.
pub fn draft_of(towers: [Site], villages: [(Text, Int)]) -> Draft {
  Draft {
    sites: List.filled_by(towers.size, at => Site { ..towers[at], id: SiteId(at + 1) }),
    villages: List.filled_by(villages.size, at => Village {
      id: VillageId(at + 1),
      name: villages[at].0,
      people: villages[at].1,
    }),
    next_id: 100,
  }
}

const awkward_names: List<Text> = ["Bato", "bato", "", "Unnamed 1", "Unnamed 2", "Bato (duplicate)"]

pub type Few = Int where 0 <= it < 6
pub type Short<T> = List<T> where it.size <= 6

// Any board that the page used to let in. Each tower has a name, its links and its villages.
pub data OldSave { towers: Short<(Few, Short<Few>, Short<Few>)>, villages: Short<Few> }

pub fn OldSave.draft(self) -> Draft {
  draft_of(
    @towers.map(((name, links, served)) => {
      tower(awkward_names[name], fed_by: links.map(n => Int(n)), serves: served.map(n => Int(n)))
    }),
    List.filled_by(@villages.size, at => (awkward_names[@villages[at]], 101 + at)),
  )
}
