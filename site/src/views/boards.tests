// Sample boards for the page tests. Their fuel is read by the page's clock.
import ../rules/board { Board }
import ../rules/samples { board_of, generator, tower, with_teams }
import ../rules/sites { Power, Site }

// One site with an hour of fuel, as read by a clock that's ten hours ahead of this one.
pub fn board_from_the_future() -> Board {
  power = generator(60, read_at: Clock.now().round_down(1m) + 10h)
  board_of([tower("Hub", serves: [1], power: power, is_gateway: true)], [500])
}

// A generator whose gauge has just been read.
pub fn fueled(left: Duration, tank_hours: Int, trip_hours: Int = 2) -> Power {
  now = Clock.now().round_down(1m)
  generator(left / 1m, tank_hours: tank_hours, trip_hours: trip_hours, read_at: now)
}

// Town's full tank won't outlast the repair of the relay that it's waiting for.
pub fn towers_behind_a_ridge() -> List<Site> {
  [
    tower("Hub", is_gateway: true),
    tower("Ridge", stage: :assessed, fed_by: [1], repair_hours: 10),
    tower("Town", fed_by: [2], serves: [1], power: fueled(8h, tank_hours: 8)),
  ]
}

pub fn three_towns(crews: [Str]) -> Board {
  towns = [
    tower("Alto", stage: :assessed, fed_by: [1], serves: [1], repair_hours: 4),
    tower("Baras", stage: :assessed, fed_by: [1], serves: [2], repair_hours: 6),
    tower("Cove", stage: :assessed, fed_by: [1], serves: [3], repair_hours: 2),
  ]
  with_teams(board_of([tower("Hub", is_gateway: true)] + towns, [6000, 3000, 500]), crews: crews)
}

pub fn far_hub(trucks: [Str]) -> Board {
  power = fueled(10h, tank_hours: 12, trip_hours: 6)
  with_teams(
    board_of([tower("Hub", serves: [1], power: power, is_gateway: true)], [5000]),
    trucks: trucks,
  )
}
