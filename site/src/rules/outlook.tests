import ./bookings { counted_on }
import ./jobs
import ./replay { live_by_hour, people_by_hour, trips_when_dry }
import ./samples {
  board_of, generator, noon, random_board, slowed_board, tower, with_each_site, with_random_teams,
  with_random_updates,
}
import ./sites { Site }

test "a repaired tower has no signal while the one that feeds it is down" {
  board = board_of(
    [
      tower("Hub", stage: :assigned, repair_hours: 6, is_gateway: true),
      tower("Hill", fed_by: [1], serves: [1]),
    ],
    [1000],
  )
  expect Outlook(board, noon).person_hours() == 0

  repairing = Outlook(board, noon).with_jobs([:repair(SiteId(1))])
  expect repairing.people_at(5) == 0 and repairing.people_at(6) == 1000
  expect repairing.person_hours() == 42_000
}

test "a village under two towers counts once" {
  board = board_of(
    [tower("Hub", serves: [1, 2], is_gateway: true), tower("Hill", fed_by: [1], serves: [2, 2, 3])],
    [1, 20, 300, 4000],
  )
  expect Outlook(board, noon).people_at(0) == 321
}

test "a truck that comes late leaves a gap, and the next ones leave none" {
  power = generator(60, tank_hours: 2, trip_hours: 3)
  board = board_of([tower("Hub", serves: [1], power: power, is_gateway: true)], [7])
  outlook = Outlook(board, noon).with_jobs([:refuel(SiteId(1))])
  expect List.filled_by(6, hour => outlook.people_at(hour)) == [7, 0, 0, 7, 7, 7]
}

fn trip_hours(site: Site) -> Int {
  :generator(tank) = site.power else panic("a site on the grid has no trips")
  tank.trip_hours
}

test "each hour matches what happens when the jobs are really done" (seed: u64, picks: u32) {
  board = slowed_board(seed, each(1, 9))
  var chosen = List<jobs.OpenJob>()
  for at, open in jobs.open_jobs(board, noon) {
    if (picks >> (at % 32)) & 1 == 1 { chosen.push(open) }
  }

  outlook = Outlook(board, noon).with_jobs(chosen.map(open => open.job))
  var work = chosen
    .filter(open => open.run is none)
    .map(open => Booking { job: open.job, ends: min(open.hours, 47) * 60 })
  for open in chosen {
    if open.run is none { continue }
    site = board.sites[Int(open.job.site()) - 1]
    driven = trips_when_dry(site, work)

    // Where a generator runs, its job is charged for just the trips that are made.
    if site.stage == :repaired or chosen.any(other => other.job == :repair(site.id)) {
      expect driven.size * trip_hours(site) == open.hours
    }

    work += driven.map(ends => Booking { job: open.job, ends })
  }

  for hour, lit in live_by_hour(board, work) {
    expect board.sites.filter(site => outlook.live_hours(site.id).has(hour)) == lit
  }

  people = people_by_hour(board, work)
  expect List.filled_by(48, hour => outlook.people_at(hour)) == people
  expect outlook.person_hours() == people.sum()
}

test "sent work and the jobs that follow it give what they really would" (seed: u64, picks: u32) {
  board = with_random_teams(slowed_board(seed, each(1, 9)), seed)
  sent = counted_on(board, noon)
  var work = copy sent, started = List<Job>()
  for at, open in jobs.open_jobs(board, noon) {
    has_crew = open.run is none and sent.any(booking => booking.job == open.job)

    // Trips to a damaged site are timed by its repair, so repairs are always picked.
    if has_crew or (open.job is not :repair(_) and (picks >> (at % 32)) & 1 == 0) { continue }
    started.push(open.job)
    if open.run is some(run) {
      for trip in 0..run.trips {
        work.push(Booking { job: open.job, ends: run.first_arrival + trip * run.tank_hours * 60 })
      }
    } else {
      work.push(Booking { job: open.job, ends: min(open.hours, 47) * 60 })
    }
  }

  outlook = Outlook(board, noon).with_only(sent).with_jobs(started)
  expect List.filled_by(48, hour => outlook.people_at(hour)) == people_by_hour(board, work)
}

test "around updated work, a step's trips come just when a tank is dry, and give what they would" (
  seed: u64,
) {
  small_tanks = with_each_site(random_board(seed), site => {
    :generator(tank) = site.power else return site
    tank_hours = 1 + tank.tank_hours % 15
    Site {
      ..site,
      power: generator(
        tank.fuel % (tank_hours * 60),
        tank_hours: tank_hours,
        trip_hours: tank.trip_hours,
      ),
    }
  })

  board = with_random_updates(with_random_teams(small_tanks, seed), seed)
  (sent, offered) = (counted_on(board, noon), jobs.open_jobs(board, noon))
  var work = copy sent
  for open in offered.filter(open => open.run is none and sent.all(it => it.job != open.job)) {
    work.push(Booking { job: open.job, ends: open.hours * 60 })
  }

  for site in board.sites {
    driven = trips_when_dry(site, work)
    run = offered.first_where(open => open.job == :refuel(site.id))?.run
    expect (run?.trips else 0) == driven.size and run?.first_arrival == driven.first()
    if run is some(listed) {
      gaps = List.filled_by(driven.size - 1, at => driven[at + 1] - driven[at])
      expect listed.goes_around == gaps.any(gap => gap != listed.tank_hours * 60)
    }

    work += driven.map(ends => Booking { job: :refuel(site.id), ends })
  }

  outlook = Outlook(board, noon).with_only(sent).with_jobs(offered.map(open => open.job))
  expect List.filled_by(48, hour => outlook.people_at(hour)) == people_by_hour(board, work)
}
