import ./plan { make_plan }
import ./samples { board_of, generator, noon, tower, with_sent, with_teams }
import ./sites { Power, SiteId }

fn schedule_for(board: Board) -> Schedule {
  present = Outlook(board, noon)
  Schedule(present, make_plan(present, 99).ready_jobs())
}

// For each team, the number of each site that it goes to, with the hours of the start and the end.
fn times(board: Board) -> List<List<(Int, Int, Int)>> {
  schedule_for(board).lanes.map(lane => {
    lane.slots.map(slot => (Int(slot.job.site()), slot.start / 60, slot.end / 60))
  })
}

fn added(board: Board) -> Int {
  present = Outlook(board, noon)
  schedule_for(board).outlook(present).person_hours() - present.person_hours()
}

fn town(number: Int, hours: Int? = none, power: Power = :grid) -> Site {
  site = tower("Town {number}", serves: [number], power: power, is_gateway: true)
  Site { ..site, stage: :assessed, repair_hours: hours else return site }
}

test "a repair goes to the crew that's free first, or in a tie to the one that's listed first" {
  towns = board_of(
    [town(1, hours: 4), town(2, hours: 4), town(3, hours: 2), town(4, hours: 1)],
    [9000, 8000, 500, 10],
  )
  expect times(with_teams(towns, crews: ["Agila", "Lawin"], trucks: ["Tanker"]))
    == [[(1, 0, 4), (3, 4, 6)], [(2, 0, 4), (4, 4, 5)], []]
}

test "a trip waits until the tank has room, even if a truck is free sooner" {
  // The truck is taken from hour 2 to hour 12, and the second town's tank is full until hour 4.
  far = town(1, power: generator(720, tank_hours: 72, trip_hours: 10))
  full = town(2, hours: 4, power: generator(360, tank_hours: 6))
  board = with_teams(board_of([far, full], [90_000, 100]), crews: ["Agila"], trucks: ["Tanker"])
  expect times(board)[1][..2] == [(1, 2, 12), (2, 12, 14)]

  // With a minute's fuel less, that early trip does add some.
  topped_up = town(2, hours: 4, power: generator(359, tank_hours: 6))
  expect times(with_teams(board_of([far, topped_up], [90_000, 100]), crews: ["Agila"], trucks: [
    "Tanker",
  ]))[1][..3] == [(2, 0, 2), (1, 2, 12), (2, 12, 14)]
}

test "a site whose repair doesn't fit needs no fuel" {
  board = with_teams(board_of([town(1, hours: 4, power: generator(0))], [100]), trucks: ["Tanker"])
  expect schedule_for(board).unfit == [:repair(SiteId(1))] and times(board) == [[]]
}

test "crew work has to start before hour 48, and a trip has to arrive before it" {
  (hours, fitting) = each((47, 1), (48, 0))
  dry = town(3, power: generator(0, trip_hours: hours))
  towns = board_of([town(1, hours: hours), town(2, hours: 99), dry], [9000, 10, 1])
  board = with_teams(towns, crews: ["Agila"], trucks: ["Tanker"])
  expect times(board).map(lane => lane.size) == [1 + fitting, fitting]
  expect schedule_for(board).unfit.size == 2 - 2 * fitting
  expect added(board) == 9001 * fitting
}

test "long work counts for nothing in the last hour, whether it's sent or assigned by hand" {
  var board =
    with_teams(board_of([town(1, hours: 48), town(2, hours: 48)], [100, 20]), crews: ["Agila"])
  board.set_stage(SiteId(2), :assigned, noon)
  expect added(with_sent(board, 1, :repair(SiteId(1)))) == 0
  expect added(with_sent(board, 1, :repair(SiteId(1)), at: noon - 1h)) == 100
}

test "an order from an earlier board gives no job twice, and none that can't be sent" {
  var board = with_teams(
    board_of([town(1, hours: 4), town(2, hours: 4), town(3, hours: 4)], [1, 1, 1]),
    crews: ["A", "B"],
  )
  board.set_stage(SiteId(2), :unreachable, noon)
  board = with_sent(board, 1, :repair(SiteId(1)))
  order =
    [1, 2, 3, 3, 9].flat_map(number => [Job.repair(SiteId(number)), Job.refuel(SiteId(number))])
  schedule = Schedule(Outlook(board, noon), order)
  expect schedule.lanes.map(lane => lane.slots.map(slot => Int(slot.job.site()))) == [[1], [3]]
  expect schedule.unfit.is_empty()
}
