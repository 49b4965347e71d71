import ./board { Board }
import ./jobs { Job }
import ./samples { board_of, generator, noon, tower }
import ./sites { SiteId }

fn route_to_last(board: Board, hour: Hour = 47) -> List<Job>? {
  found = Router(Outlook(board, noon), jobs.open_jobs(board, noon)).cheapest(hour)
  (try found[found.size - 1]).map(open => open.job)
}

test "two short jobs beat one long one" {
  board = board_of([
    tower("Slow", stage: :assessed, repair_hours: 6, is_gateway: true),
    tower("Quick", stage: :assessed, repair_hours: 2, is_gateway: true),
    tower("Hill", fed_by: [1], cut_from: [2]),
  ])
  expect route_to_last(board) == [:repair(SiteId(2)), :mend(SiteId(3), SiteId(2))]
}

test "a dry tank is always filled, and any other only if it has to last" {
  board = board_of([
    tower("Dry", power: generator(0), is_gateway: true),
    tower("Low", fed_by: [1], power: generator(180, tank_hours: 4)),
    tower("Full", fed_by: [2], power: generator(181, tank_hours: 4)),
  ])
  expect route_to_last(board, hour: 2) == [:refuel(SiteId(1))]
  expect route_to_last(board, hour: 3) == [:refuel(SiteId(1)), :refuel(SiteId(2))]
  expect route_to_last(board, hour: 4) == [1, 2, 3].map(number => Job.refuel(SiteId(number)))
}

test "a ring with no gateway has no route" {
  expect route_to_last(board_of([tower("A", fed_by: [2]), tower("B", fed_by: [1])])) is none
}
