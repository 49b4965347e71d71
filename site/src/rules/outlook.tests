import ./jobs
import ./samples { board_of, generator, noon, random_board, tower }
import ./sites { Site }

test "a repaired tower has no signal while the one that feeds it is down" {
  board = board_of(
    [
      tower("Hub", stage: :assigned, repair_hours: 6, is_gateway: true),
      tower("Hill", fed_by: [1], serves: [1]),
    ],
    [1000],
  )
  expect Outlook(board, noon).person_hours() == 0

  repairing = Outlook(board, noon).with_jobs([:repair(SiteId(1))])
  expect repairing.people_at(5) == 0 and repairing.people_at(6) == 1000
  expect repairing.person_hours() == 42_000
}

test "a village under two towers counts once" {
  board = board_of(
    [tower("Hub", serves: [1, 2], is_gateway: true), tower("Hill", fed_by: [1], serves: [2, 2, 3])],
    [1, 20, 300, 4000],
  )
  expect Outlook(board, noon).people_at(0) == 321
}

test "a truck that comes late leaves a gap, and its fuel runs out too" {
  power = generator(60, tank_hours: 2, trip_hours: 3)
  board = board_of([tower("Hub", serves: [1], power: power, is_gateway: true)], [7])
  outlook = Outlook(board, noon).with_jobs([:refuel(SiteId(1))])
  expect List.filled_by(6, hour => outlook.people_at(hour)) == [7, 0, 0, 7, 7, 0]
}

test "each hour matches what happens when the jobs are really done" (seed: u64, picks: u32) {
  board = random_board(seed)
  var chosen = List<jobs.OpenJob>()
  for at, open in jobs.open_jobs(board, noon) {
    if (picks >> (at % 32)) & 1 == 1 { chosen.push(open) }
  }

  outlook = Outlook(board, noon).with_jobs(chosen.map(open => open.job))
  var towers = copy board.sites, total = 0
  for hour in 0..48 {
    now = noon + 1h * hour
    for open in chosen.filter(open => open.hours == hour) {
      edit site = towers[Int(open.job.site()) - 1]
      site = match open.job {
        :repair(_) => site.at_stage(:repaired, now)
        :refuel(_) => site.refueled(now)
        :mend(_, source) => site.with_link_mended(source)
      }
    }

    lit = towers.filter(site => walks_to_gateway(towers, site, now, []))
    expect towers.filter(site => outlook.live_hours(site.id).has(hour)) == lit
    served = board.villages.filter(village => lit.any(site => site.villages.has(village.id)))
    expect outlook.people_at(hour) == served.sum(village => village.people)
    total += outlook.people_at(hour)
  }

  expect outlook.person_hours() == total
}

// A slow model, which tries every way upstream.
fn walks_to_gateway(towers: [Site], site: Site, now: Moment, passed: [SiteId]) -> Bool {
  if passed.has(site.id) or site.stage != :repaired or site.fuel_left(now) == 0 { return false }
  site.is_gateway or site.links.any(link => {
    not link.is_cut
      and walks_to_gateway(towers, towers[Int(link.source) - 1], now, passed + [site.id])
  })
}
