import ./board { Board }
import ./samples {
  board_of, generator, noon, people_in_the_end, random_board, slowed_board, tower,
  with_random_teams, with_random_updates, with_sent, with_teams, with_update,
}
import ./sites { SiteId, Stage }
import ./supports { Support }

fn steps_for(board: Board) -> List<Step> { make_plan(Outlook(board, noon), 99).steps }
fn ranked(board: Board) -> List<List<Job>> { steps_for(board).map(step => step.jobs()) }
fn repair(number: Int) -> Job { :repair(SiteId(number)) }
fn refuel(number: Int) -> Job { :refuel(SiteId(number)) }

test "a relay that serves nobody is ranked with both of the towers behind it" {
  board = board_of(
    [
      tower("Relay", stage: :assessed, repair_hours: 10, is_gateway: true),
      tower("East", stage: :assessed, fed_by: [1], serves: [1], repair_hours: 1),
      tower("West", stage: :assessed, fed_by: [1], serves: [2], repair_hours: 1),
      tower("Lone", stage: :assessed, serves: [3], is_gateway: true),
    ],
    [1000, 900, 400],
  )

  // Lone scores 400 × 44 / 4, which beats the relay with one tower, but not with both.
  expect ranked(board) == [[repair(1), repair(2), repair(3)], [repair(4)]]
  expect steps_for(board).map(it => (it.person_hours, it.only_helps_together()))
    == [(1900 * 38, true), (400 * 44, false)]
}

test "a tower gets no credit for villages that a live tower, a crew or a higher step covers" {
  board = board_of(
    [
      tower("Live", serves: [1], is_gateway: true),
      tower("Crewed", stage: :assigned, fed_by: [1], serves: [2]),
      tower("Second", stage: :assessed, fed_by: [2], serves: [1, 2, 3, 5]),
      tower("First", stage: :assessed, fed_by: [1], serves: [3, 4]),
      tower("Spare", stage: :assessed, fed_by: [1], serves: [1, 2]),
    ],
    [50_000, 4000, 300, 20, 1],
  )
  expect ranked(board) == [[repair(4)], [repair(3)]]
  expect steps_for(board).map(it => (it.people_restored, it.relies_on))
    == [(320, []), (1, [:job(repair(2))])]
}

test "a repair comes with a fuel trip if the generator upstream would stop before it's done" {
  board = board_of(
    [
      tower("Relay", power: generator(180), is_gateway: true),
      tower("Hill", stage: :assessed, fed_by: [1], serves: [1]),
    ],
    [100],
  )
  expect ranked(board) == [[refuel(1), repair(2)]]
}

test "a longer repair is chosen when the other route would take too many trips" {
  board = board_of(
    [
      tower("Small tank", power: generator(60, tank_hours: 1), is_gateway: true),
      tower("On the grid", stage: :assessed, is_gateway: true),
      tower("Hill", stage: :assessed, fed_by: [1, 2], serves: [1]),
    ],
    [100],
  )
  expect ranked(board) == [[repair(2), repair(3)]]
}

test "of two equal sites, the one with less fuel gets the truck first" {
  board = board_of(
    [
      tower("Later", serves: [1], power: generator(1200), is_gateway: true),
      tower("Sooner", serves: [2], power: generator(180), is_gateway: true),
    ],
    [100, 100],
  )
  expect ranked(board) == [[refuel(2)], [refuel(1)]]
  expect steps_for(board).map(it => (it.people_kept, it.person_hours)) == [(100, 4500), (100, 2800)]
}

test "one step can restore some people, reach others sooner and keep others connected" {
  board = board_of(
    [
      tower("Slow", stage: :assigned, serves: [2], repair_hours: 20, is_gateway: true),
      tower("Fading", serves: [3], power: generator(600, tank_hours: 10), is_gateway: true),
      tower("Quick", stage: :assessed, serves: [1, 2, 3], is_gateway: true),
    ],
    [1, 20, 300],
  )
  expect steps_for(board).map(it => (it.people_restored, it.people_sooner, it.people_kept))
    == [(1, 20, 300)]
}

test "of two steps with the same score, the shorter comes first" {
  board = board_of(
    [
      tower("Long", stage: :assessed, serves: [1], repair_hours: 8, is_gateway: true),
      tower("Short", stage: :assessed, serves: [2], repair_hours: 4, is_gateway: true),
    ],
    [1100, 500],
  )
  expect steps_for(board).map(it => (it.jobs(), it.score()))
    == [([repair(2)], 5500), ([repair(1)], 5500)]
}

test "a tower is dropped from a group once the others in it reach its villages" {
  board = board_of(
    [
      tower("Relay", stage: :assessed, repair_hours: 20, is_gateway: true),
      tower("Middle", stage: :assessed, fed_by: [1], serves: [1, 2], repair_hours: 1),
      tower("East", stage: :assessed, fed_by: [1], serves: [1, 3], repair_hours: 1),
      tower("West", stage: :assessed, fed_by: [1], serves: [2, 4], repair_hours: 1),
    ],
    [500, 500, 400, 400],
  )
  expect ranked(board) == [[repair(1), repair(3), repair(4)]]
}

test "a nearly full tank still gets a truck if it won't outlast the trip" {
  far = generator(420, tank_hours: 8, trip_hours: 7)
  expect ranked(board_of([tower("Peak", serves: [1], power: far, is_gateway: true)], [100]))
    == [[refuel(1)]]
}

test "an unreachable site comes last, behind even a repair that takes a week" {
  board = board_of(
    [
      tower("Island", stage: :unreachable, serves: [1], is_gateway: true),
      tower("Fallen", stage: :assessed, serves: [2], repair_hours: 168, is_gateway: true),
    ],
    [9000, 5],
  )
  expect steps_for(board).map(it => (it.jobs(), it.is_blocked))
    == [([repair(2)], false), ([repair(1)], true)]
  expect make_plan(Outlook(board, noon), 1).has_more()
  expect not make_plan(Outlook(board, noon), 2).has_more()
}

test "the steps add up to all that could be restored, and repeat no job" (seed: u64) {
  present = Outlook(random_board(seed), noon)
  plan = make_plan(present, 99)
  planned = plan.jobs_through(99)
  expect Set.of(planned).size == planned.size

  total = present.gain_from(plan.under_way.started) + plan.steps.sum(step => step.person_hours)
  expect total == present.gain_from(planned)
  expect total == present.gain_from(open_jobs(present.board, noon).map(open => open.job))
}

test "each step needs all its jobs, and beats any job that could be started alone" (seed: u64) {
  present = Outlook(random_board(seed), noon)
  plan = make_plan(present, 99)
  for at, step in plan.steps {
    before = present.with_jobs(plan.jobs_through(at))
    for dropped in step.jobs() {
      expect before.gain_from(step.jobs().filter(job => job != dropped)) < step.person_hours
      expect step.is_blocked or present.board.site(dropped.site())?.stage != :unreachable
    }

    for rival in open_jobs(present.board, noon).filter(open => not open.is_blocked) {
      expect before.gain_from([rival.job]) / rival.hours <= step.score()
    }
  }
}

test "a link has to wait if either of its ends is unreachable" {
  (upper, lower) = each((Stage.unreachable, Stage.repaired), (Stage.repaired, Stage.unreachable))
  board = board_of([tower("Hub", stage: upper), tower("Hill", stage: lower, cut_from: [1])])
  expect open_jobs(board, noon).map(open => open.is_blocked) == [true, true]
}

test "once there's been time for the work, the plan reaches all whom the grid would" (seed: u64) {
  // The longest jobs here outlast the 48 hours.
  slowness = each(1, 3, 9)
  board = slowed_board(seed, slowness)
  present = Outlook(board, noon)
  followed = present.with_jobs(make_plan(present, 99).jobs_through(99))
  everyone = people_in_the_end(board, [])
  for hour in min(12 * slowness, 47)..48 { expect followed.people_at(hour) == everyone }
}

test "sent work never keeps a useful repair out of the ranking" (seed: u64) {
  slowness = each(1, 3, 9)
  board = with_random_teams(slowed_board(seed, slowness), seed)
  present = Outlook(board, noon)
  followed = make_plan(present, 99).outlook_through(present, 99)
  everyone = people_in_the_end(board, [])
  for hour in min(12 * slowness, 47)..48 { expect followed.people_at(hour) == everyone }
}

test "however late the trucks are, the plan reaches everyone once the crews could be done" (
  seed: u64,
) {
  board = with_random_updates(with_random_teams(random_board(seed), seed), seed)
  present = Outlook(board, noon)
  plan = make_plan(present, 99)
  crews_done =
    plan.under_way.booked.filter(it => it.job is not :refuel(_)).map(it => it.ends).max() else 0
  followed = plan.outlook_through(present, 99)
  everyone = people_in_the_end(board, [])
  for hour in max(12, crews_done.ceil_div(60))..48 { expect followed.people_at(hour) == everyone }
}

test "a late truck doesn't keep a useful repair out of the ranking" {
  board = board_of(
    [
      tower("Dry", power: generator(0, tank_hours: 72), is_gateway: true),
      tower("Hill", stage: :assessed, fed_by: [1], serves: [1], repair_hours: 1),
      tower("Slow", stage: :assigned, serves: [1], repair_hours: 20, is_gateway: true),
    ],
    [100],
  )
  late = with_update(with_sent(with_teams(board, trucks: ["Tanker"]), 1, refuel(1)), 1, 30h)
  expect steps_for(late).map(it => (it.jobs(), it.person_hours))
    == [([refuel(1), repair(2)], 100 * 18)]
}

test "a step counts on a sent crew and a sent truck at their expected times" {
  var board = board_of(
    [
      tower("Dry", power: generator(0, tank_hours: 72, trip_hours: 9), is_gateway: true),
      tower("Relay", stage: :assessed, fed_by: [1], repair_hours: 10),
      tower("Hill", stage: :assessed, fed_by: [2], serves: [1], repair_hours: 1),
    ],
    [100],
  )
  board = with_teams(board, crews: ["Agila"], trucks: ["Tanker"])
  board = with_sent(with_sent(board, 1, repair(2), at: noon - 150m), 2, refuel(1), at: noon - 3h)

  // The truck is there in 6 h, and the relay is up in 7 h 30 min, which is first sampled at hour 8.
  expect steps_for(board).map(it => (it.jobs(), it.person_hours, it.relies_on))
    == [([repair(3)], 100 * 40, [:job(repair(2)), :trucks(SiteId(1))])]
}

test "a ranking that's carried on is the same as one that's made at once" (seed: u64) {
  board = with_random_updates(with_random_teams(random_board(seed, size: 10), seed), seed)
  present = Outlook(board, noon)
  var plan = make_plan(present, 0)
  while plan.has_more() {
    count = plan.steps.size + 1
    expect plan.rank_next(present, count)
    expect plan == make_plan(present, count)
  }
}

test "a step counts on just the earlier work without which it would add less" (seed: u64) {
  board = with_random_updates(with_random_teams(random_board(seed, size: 10), seed), seed)
  present = Outlook(board, noon)
  plan = make_plan(present, 99)
  for at, step in plan.steps {
    earlier = plan.jobs_through(at)
    needed = earlier.filter(job => {
      sent = plan.under_way.booked.filter(it => it.job != job or job is :refuel(_))
      without = present.with_only(sent).with_jobs(earlier.filter(other => other != job))
      without.gain_from(step.jobs()) < step.person_hours
    })

    expect step.relies_on.filter(it => it is :job(_)) == needed.map(job => Support.job(job))

    for site in board.sites {
      sent = plan.under_way.booked.filter(it => it.job != :refuel(site.id))
      expect step.relies_on.has(:trucks(site.id))
        == (present.with_only(sent).with_jobs(earlier).gain_from(step.jobs()) < step.person_hours)
    }
  }
}
