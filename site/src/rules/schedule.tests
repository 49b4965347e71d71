import random
import ./plan { make_plan }
import ./samples {
  board_of, generator, noon, random_board, slowed, tower, with_each_site, with_random_teams,
  with_random_updates, with_sent, with_teams, with_update,
}
import ./schedule_model { Entry, modeled }
import ./sites { Power, SiteId }

fn schedule_for(board: Board) -> Schedule {
  present = Outlook(board, noon)
  Schedule(present, make_plan(present, 99).ranker.ready_jobs)
}

// For each team, the number of each site that it goes to, with the hours of the start and the end.
fn times(board: Board) -> List<List<(Int, Int, Int)>> {
  schedule_for(board).lanes.map(lane => {
    lane.slots.map(slot => (Int(slot.job.site()), slot.start / 60, slot.end / 60))
  })
}

fn added(board: Board) -> Int {
  present = Outlook(board, noon)
  schedule_for(board).outlook(present).person_hours() - present.person_hours()
}

fn town(number: Int, hours: Int? = none, power: Power = :grid) -> Site {
  site = tower("Town {number}", serves: [number], power: power, is_gateway: true)
  Site { ..site, stage: :assessed, repair_hours: hours else return site }
}

test "a repair goes to the crew that's free first, or in a tie to the one that's listed first" {
  towns = board_of(
    [town(1, hours: 4), town(2, hours: 4), town(3, hours: 2), town(4, hours: 1)],
    [9000, 8000, 500, 10],
  )
  expect times(with_teams(towns, crews: ["Agila", "Lawin"], trucks: ["Tanker"]))
    == [[(1, 0, 4), (3, 4, 6)], [(2, 0, 4), (4, 4, 5)], []]
}

test "a trip waits until the tank has room, even if a truck is free sooner" {
  // The truck is taken from hour 2 to hour 12, and the second town's tank is full until hour 4.
  far = town(1, power: generator(720, tank_hours: 72, trip_hours: 10))
  full = town(2, hours: 4, power: generator(360, tank_hours: 6))
  board = with_teams(board_of([far, full], [90_000, 100]), crews: ["Agila"], trucks: ["Tanker"])
  expect times(board)[1][..2] == [(1, 2, 12), (2, 12, 14)]

  // With a minute's fuel less, that early trip does add some.
  topped_up = town(2, hours: 4, power: generator(359, tank_hours: 6))
  expect times(with_teams(board_of([far, topped_up], [90_000, 100]), crews: ["Agila"], trucks: [
    "Tanker",
  ]))[1][..3] == [(2, 0, 2), (1, 2, 12), (2, 12, 14)]
}

test "a site whose repair doesn't fit needs no fuel" {
  board = with_teams(board_of([town(1, hours: 4, power: generator(0))], [100]), trucks: ["Tanker"])
  expect schedule_for(board).unfit == [:repair(SiteId(1))] and times(board) == [[]]
}

test "crew work has to start before hour 48, and a trip has to arrive before it" {
  (hours, fitting) = each((47, 1), (48, 0))
  dry = town(3, power: generator(0, trip_hours: hours))
  towns = board_of([town(1, hours: hours), town(2, hours: 99), dry], [9000, 10, 1])
  board = with_teams(towns, crews: ["Agila"], trucks: ["Tanker"])
  expect times(board).map(lane => lane.size) == [1 + fitting, fitting]
  expect schedule_for(board).unfit.size == 2 - 2 * fitting
  expect added(board) == 9001 * fitting
}

test "long work counts for nothing in the last hour, whether it's sent or assigned by hand" {
  var board =
    with_teams(board_of([town(1, hours: 48), town(2, hours: 48)], [100, 20]), crews: ["Agila"])
  board.set_stage(SiteId(2), :assigned, noon)
  expect added(with_sent(board, 1, :repair(SiteId(1)))) == 0
  expect added(with_sent(board, 1, :repair(SiteId(1)), at: noon - 1h)) == 100
}

test "an order from an earlier board gives no job twice, and none that can't be sent" {
  var board = with_teams(
    board_of([town(1, hours: 4), town(2, hours: 4), town(3, hours: 4)], [1, 1, 1]),
    crews: ["A", "B"],
  )
  board.set_stage(SiteId(2), :unreachable, noon)
  board = with_sent(board, 1, :repair(SiteId(1)))
  order =
    [1, 2, 3, 3, 9].flat_map(number => [Job.repair(SiteId(number)), Job.refuel(SiteId(number))])
  schedule = Schedule(Outlook(board, noon), order)
  expect schedule.lanes.map(lane => lane.slots.map(slot => Int(slot.job.site()))) == [[1], [3]]
  expect schedule.unfit.is_empty()
}

test "a second truck covers for a late one only if it would get there first" {
  (fuel_hours, late_hour, expected): (Int, Int, List<Int>) = each(
    (10, 10, [22, 34, 46]),
    (10, 14, [10, 26, 38]),
    (10, 72, [10, 22, 34, 46]),
    (0, 6, [18, 30, 42]),
    (0, 7, [6, 19, 31, 43]),
  )
  hub = town(1, power: generator(fuel_hours * 60, tank_hours: 12, trip_hours: 6))
  board = with_teams(board_of([hub], [100]), trucks: ["Tanker", "Bowser"])
  late = with_update(with_sent(board, 2, :refuel(SiteId(1))), 2, 1h * late_hour)
  expect times(late)[0].map(trip => trip.2) == expected
}

test "with no other truck, a late one is waited for, unless it comes after hour 48" {
  hub = town(1, power: generator(600, tank_hours: 12, trip_hours: 6))
  board = with_sent(with_teams(board_of([hub], [100]), trucks: ["Tanker"]), 1, :refuel(SiteId(1)))
  late = schedule_for(with_update(board, 1, 14h))
  expect late.lanes[0].slots.map(trip => (trip.end / 60, late.dry_spell(trip)))
    == [(14, 240), (26, 0), (38, 0)]
  expect late.unfit.is_empty()
  expect schedule_for(with_update(board, 1, each(48h, 72h))).unfit == [:refuel(SiteId(1))]
}

// The ranking counts on this repair to reach the villages, and so asks for no fuel for them.
fn beside_a_repair(generators: [Site], populations: [Int]) -> Board {
  everyone = List.filled_by(populations.size, at => at + 1)
  quick = tower("Quick", stage: :assessed, serves: everyone, repair_hours: 1, is_gateway: true)
  with_teams(board_of(generators + [quick], populations), trucks: ["Tanker"])
}

fn lasting(hours: Int) -> Power { generator(hours * 60, tank_hours: 72, trip_hours: 4) }

test "sites that no step refuels go soonest dry first, and then in the board's order" {
  towns = [town(1, power: lasting(6)), town(2, power: lasting(4)), town(3, power: lasting(4))]
  board = beside_a_repair(towns, [300, 10, 200])
  expect times(board) == [[(2, 0, 4), (3, 4, 8), (1, 8, 12)]]
  expect schedule_for(board).unfit == [:repair(SiteId(4))]
}

test "of two such sites with the same people only one gets a trip, and of a pair that need each other neither" {
  twin = Site { ..town(1, power: lasting(5)), name: "Twin" }
  expect times(beside_a_repair([twin, town(1, power: lasting(4))], [100])) == [[(2, 0, 4)]]

  relay = tower("Relay", power: lasting(4), is_gateway: true)
  hill = tower("Hill", fed_by: [1], serves: [1], power: lasting(4))
  expect times(beside_a_repair([relay, hill], [100])) == [[]]
}

test "such a site keeps the trips that fit, and the rest aren't listed as not fitting" {
  board = beside_a_repair([town(1, power: generator(120, tank_hours: 2, trip_hours: 20))], [100])
  expect times(board) == [[(1, 0, 20), (1, 20, 40)]] and added(board) == 400
  expect schedule_for(board).unfit == [:repair(SiteId(2))]
}

fn gets_trips(board: Board, number: Int) -> Bool {
  schedule = schedule_for(board)
  expect not schedule.unfit.has(:refuel(SiteId(number)))
  schedule.lanes.any(lane => lane.slots.any(slot => slot.job == :refuel(SiteId(number))))
}

// A relay with a dry tank, and behind it a tower that needs a repair.
fn relay_and_hill(junction_people: Int = 0, links_back: [Int] = []) -> Board {
  towers = [
    tower("Hub", is_gateway: true),
    tower("Junction", fed_by: [1] + links_back, serves: [2]),
    tower("Relay", fed_by: [2], serves: [3], power: generator(0)),
    tower("Hill", stage: :assessed, fed_by: [3], serves: [1]),
  ]
  with_teams(board_of(towers, [900, junction_people, 0]), crews: ["Agila"], trucks: ["Tanker"])
}

test "a step's trips count on crew work that ends before hour 48, and sent ones stay" {
  sent = with_sent(relay_and_hill(), 1, :repair(SiteId(4)))
  expect gets_trips(with_update(sent, 1, 48h - 1m), 3)
  expect not gets_trips(with_update(sent, 1, 48h), 3)
  expect times(with_sent(with_update(sent, 1, 48h), 2, :refuel(SiteId(3))))[1] == [(3, 0, 2)]
}

test "a link back to the site that feeds a relay is no reason to fuel it" {
  sent = with_sent(relay_and_hill(junction_people: 500, links_back: [3]), 1, :repair(SiteId(4)))
  expect gets_trips(sent, 3) and not gets_trips(with_update(sent, 1, 60h), 3)
}

test "a step's trips count on a repair that's ranked after them" {
  towers = [
    tower("Slow", stage: :assigned, repair_hours: 60, is_gateway: true),
    tower("Hill", fed_by: [1, 3], serves: [1], power: generator(0)),
    tower("Quick", stage: :assessed, is_gateway: true),
  ]
  board = with_teams(board_of(towers, [900]), crews: ["Agila"], trucks: ["Tanker"])
  schedule = Schedule(Outlook(board, noon), [:refuel(SiteId(2)), :repair(SiteId(3))])
  expect schedule.lanes[1].slots.map(slot => slot.end / 60) == [2]
}

// Half of these have small tanks, so that the trucks are short of time.
fn busy_board(seed: u64, slowness: Int) -> Board {
  board = with_each_site(random_board(seed), site => {
    :generator(tank) = site.power else return slowed(site, slowness)
    tank_hours = if seed % 2 == 0 { tank.tank_hours } else { 1 + tank.tank_hours % 9 }
    power = generator(
      min(tank.fuel, tank_hours * 60),
      tank_hours: tank_hours,
      trip_hours: tank.trip_hours,
    )
    slowed(Site { ..site, power }, slowness)
  })

  with_random_teams(board, seed)
}

// Quick repairs and running generators share three villages. Often no crew is free.
fn short_of_crews(seed: u64) -> Board {
  var dice = random.new(seed), towers: List<Site> = [tower("Hub", is_gateway: true)]
  for number in 2..=9 {
    is_damaged = dice.below(5) < 2
    tank_hours = 4 + dice.below(30)
    fuel =
      generator(60 * dice.below(tank_hours), tank_hours: tank_hours, trip_hours: 2 + dice.below(8))
    towers.push(
      tower(
        "Site {number}",
        stage: if is_damaged { :assessed } else { :repaired },
        fed_by: List.filled_by(1 + dice.below(2), at => 1 + dice.below([number - 1, 9][at])),
        serves: List.filled_by(dice.below(3), _ => 1 + dice.below(3)),
        power: if is_damaged and dice.below(3) > 0 { :grid } else { fuel },
        repair_hours: 1 + dice.below(3),
      )
    )
  }

  board = with_random_teams(board_of(towers, [500, 300, 200 * dice.below(2)]), seed)
  var short = with_teams(board, trucks: ["Bowser"])
  for team in board.teams {
    if team.kind == :crew and team.errand is none and dice.below(4) > 0 {
      short.remove_team(team.id)
    }
  }

  short
}

fn check_against_model(board: Board) {
  (schedule, model) = (schedule_for(board), modeled(board))
  for at, lane in schedule.lanes {
    expected = model.entries.filter(entry => entry.team == at).sorted_by(entry => entry.start)
    expect lane.slots.map(it => Entry { team: at, job: it.job, start: it.start, end: it.end })
      == expected

    for trip in lane.slots.filter(slot => slot.job is :refuel(_) and slot.end < 48 * 60) {
      before =
        model.entries.filter(it => it.job == trip.job and it.end < trip.end).map(it => it.end + 1)
      levels = model.gauge(board.sites[Int(trip.job.site()) - 1])[(before.max() else 0)..trip.end]
      expect schedule.dry_spell(trip) == levels.count(level => level == (0, true))
    }
  }

  expect schedule.unfit == model.unfit
  outlook = schedule.outlook(Outlook(board, noon))
  expect List.filled_by(48, hour => outlook.people_at(hour)) == model.people(board)
}

test "the schedule is the slow model's, and gives the signal that its work really would" (
  seed: u64,
) {
  set_time_limit(120s)
  check_against_model(busy_board(seed, each(1, 5)))
}

test "the schedule is the slow model's when times have been updated" (seed: u64) {
  set_time_limit(120s)
  check_against_model(with_random_updates(busy_board(seed, each(1, 5)), seed))
}

test "the schedule is the slow model's when crews are short, and repairs are ranked in place of fuel" (
  seed: u64,
) {
  set_time_limit(120s)
  check_against_model(with_random_updates(short_of_crews(seed), seed))
}
