import ./board { Board }
import ./bookings { counted_on }
import ./jobs
import ./samples {
  board_of, generator, noon, random_board, slowed, tower, with_each_site, with_random_teams,
  with_random_updates,
}
import ./sites { Site }

test "a repaired tower has no signal while the one that feeds it is down" {
  board = board_of(
    [
      tower("Hub", stage: :assigned, repair_hours: 6, is_gateway: true),
      tower("Hill", fed_by: [1], serves: [1]),
    ],
    [1000],
  )
  expect Outlook(board, noon).person_hours() == 0

  repairing = Outlook(board, noon).with_jobs([:repair(SiteId(1))])
  expect repairing.people_at(5) == 0 and repairing.people_at(6) == 1000
  expect repairing.person_hours() == 42_000
}

test "a village under two towers counts once" {
  board = board_of(
    [tower("Hub", serves: [1, 2], is_gateway: true), tower("Hill", fed_by: [1], serves: [2, 2, 3])],
    [1, 20, 300, 4000],
  )
  expect Outlook(board, noon).people_at(0) == 321
}

test "a truck that comes late leaves a gap, and the next ones leave none" {
  power = generator(60, tank_hours: 2, trip_hours: 3)
  board = board_of([tower("Hub", serves: [1], power: power, is_gateway: true)], [7])
  outlook = Outlook(board, noon).with_jobs([:refuel(SiteId(1))])
  expect List.filled_by(6, hour => outlook.people_at(hour)) == [7, 0, 0, 7, 7, 7]
}

test "each hour matches what happens when the jobs are really done" (seed: u64, picks: u32) {
  slowness = each(1, 9)
  board = with_each_site(random_board(seed), site => slowed(site, slowness))
  var chosen = List<jobs.OpenJob>()
  for at, open in jobs.open_jobs(board, noon) {
    if (picks >> (at % 32)) & 1 == 1 { chosen.push(open) }
  }

  outlook = Outlook(board, noon).with_jobs(chosen.map(open => open.job))
  var towers = copy board.sites, total = 0, driven = Map<SiteId, Int>()
  for minute in 0..48 * 60 {
    now = noon + 1m * minute
    for open in chosen {
      edit site = towers[Int(open.job.site()) - 1]
      is_due = minute == min(open.hours, 47) * 60
      match open.job {
        :repair(_) => if is_due { site = site.at_stage(:repaired, now) }
        :mend(_, source) => if is_due { site = site.with_link_mended(source) }
        :refuel(_) => if trip_if_dry(site, minute) is some(trip_hours) {
          site = site.refueled(now)
          driven.get_or_insert(site.id, 0) += trip_hours
        }
      }
    }

    if minute % 60 != 0 { continue }
    hour = minute / 60
    lit = towers.filter(site => walks_to_gateway(towers, site, now, []))
    expect towers.filter(site => outlook.live_hours(site.id).has(hour)) == lit
    served = board.villages.filter(village => lit.any(site => site.villages.has(village.id)))
    expect outlook.people_at(hour) == served.sum(village => village.people)
    total += outlook.people_at(hour)
  }

  expect outlook.person_hours() == total

  // Where a generator ran, its job is charged for just the trips that were made.
  for open in chosen.filter(open => open.job is :refuel(_)) {
    site = towers[Int(open.job.site()) - 1]
    if site.stage == :repaired { expect driven.get(site.id) == open.hours }
  }
}

// A slow model of who has signal in each hour, if a dispatcher marks each job done as it ends.
pub fn replayed(board: Board, work: [Booking]) -> List<Int> {
  var towers = copy board.sites, people = List<Int>()
  for minute in 0..48 * 60 {
    now = noon + 1m * minute
    for booking in work {
      if booking.ends != minute { continue }
      edit site = towers[Int(booking.job.site()) - 1]
      site = match booking.job {
        :repair(_) => site.at_stage(:repaired, now)
        :mend(_, source) => site.with_link_mended(source)
        :refuel(_) => site.refueled(now)
      }
    }

    if minute % 60 != 0 { continue }
    lit = towers.filter(site => walks_to_gateway(towers, site, now, []))
    served = board.villages.filter(village => lit.any(site => site.villages.has(village.id)))
    people.push(served.sum(village => village.people))
  }

  people
}

test "sent work and the jobs that follow it give what they really would" (seed: u64, picks: u32) {
  slowness = each(1, 9)
  board =
    with_random_teams(with_each_site(random_board(seed), site => slowed(site, slowness)), seed)
  sent = counted_on(board, noon)
  var work = copy sent, started = List<Job>()
  for at, open in jobs.open_jobs(board, noon) {
    has_crew = open.run is none and sent.any(booking => booking.job == open.job)

    // Trips to a damaged site are timed by its repair, so repairs are always picked.
    if has_crew or (open.job is not :repair(_) and (picks >> (at % 32)) & 1 == 0) { continue }
    started.push(open.job)
    if open.run is some(run) {
      for trip in 0..run.trips {
        work.push(Booking { job: open.job, ends: run.first_arrival + trip * run.tank_hours * 60 })
      }
    } else {
      work.push(Booking { job: open.job, ends: min(open.hours, 47) * 60 })
    }
  }

  outlook = Outlook(board, noon).with_only(sent).with_jobs(started)
  expect List.filled_by(48, hour => outlook.people_at(hour)) == replayed(board, work)
}

test "around updated work, a step's trips come just when a tank is dry, and give what they would" (
  seed: u64,
) {
  small_tanks = with_each_site(random_board(seed), site => {
    :generator(tank) = site.power else return site
    tank_hours = 1 + tank.tank_hours % 15
    Site {
      ..site,
      power: generator(
        tank.fuel % (tank_hours * 60),
        tank_hours: tank_hours,
        trip_hours: tank.trip_hours,
      ),
    }
  })

  board = with_random_updates(with_random_teams(small_tanks, seed), seed)
  (sent, offered) = (counted_on(board, noon), jobs.open_jobs(board, noon))
  var work = copy sent
  for open in offered.filter(open => open.run is none and sent.all(it => it.job != open.job)) {
    work.push(Booking { job: open.job, ends: open.hours * 60 })
  }

  for site in board.sites {
    driven = trips_when_dry(site, work)
    run = offered.first_where(open => open.job == :refuel(site.id))?.run
    expect (run?.trips else 0) == driven.size and run?.first_arrival == driven.first()
    if run is some(listed) {
      gaps = List.filled_by(driven.size - 1, at => driven[at + 1] - driven[at])
      expect listed.goes_around == gaps.any(gap => gap != listed.tank_hours * 60)
    }

    work += driven.map(ends => Booking { job: :refuel(site.id), ends })
  }

  outlook = Outlook(board, noon).with_only(sent).with_jobs(offered.map(open => open.job))
  expect List.filled_by(48, hour => outlook.people_at(hour)) == replayed(board, work)
}

// The minutes at which a site needs a truck, besides those that are in the `work`.
fn trips_when_dry(site: Site, work: [Booking]) -> List<Int> {
  var tower = copy site, driven = List<Int>()
  here = work.filter(booking => booking.job.site() == site.id)
  for minute in 0..48 * 60 {
    now = noon + 1m * minute
    for booking in here.filter(booking => booking.ends == minute) {
      if booking.job is :repair(_) { tower = tower.at_stage(:repaired, now) }
      if booking.job is :refuel(_) { tower = tower.refueled(now) }
    }

    if trip_if_dry(tower, minute) is none { continue }
    tower = tower.refueled(now)
    driven.push(minute)
  }

  driven
}

// A truck arrives whenever a running generator is dry, once there's been time to get there.
fn trip_if_dry(site: Site, minute: Int) -> Int? {
  :generator(tank) = site.power else return none
  if site.stage != :repaired or minute < min(tank.trip_hours, 47) * 60 { return none }
  if site.has_power(noon + 1m * minute) { none } else { tank.trip_hours }
}

// A slow model, which tries every way upstream.
fn walks_to_gateway(towers: [Site], site: Site, now: Moment, passed: [SiteId]) -> Bool {
  if passed.has(site.id) or site.stage != :repaired or site.fuel_left(now) == 0 { return false }
  site.is_gateway or site.links.any(link => {
    not link.is_cut
      and walks_to_gateway(towers, towers[Int(link.source) - 1], now, passed + [site.id])
  })
}
