import ./board { Board }
import ./plan { make_plan }
import ./samples { in_the_end, noon, people_in_the_end, random_board, slowed, with_each_site }

fn reasons_for(board: Board) -> List<(Site, Reason)> {
  present = Outlook(board, noon)
  unranked_sites(present, make_plan(present, 99))
}

test "nobody is left without signal by skipping the sites that are said to be no use" (seed: u64) {
  // Repairs are slow here, so that they often outlast a tank.
  board =
    with_each_site(random_board(seed), site => Site { ..site, repair_hours: site.repair_hours * 4 })
  dismissed = reasons_for(board).filter(entry => entry.1 != :short_of_fuel)
  expect people_in_the_end(board, dismissed.map(entry => entry.0.id))
    == people_in_the_end(board, [])
}

test "fuel is never blamed on a board that has no generator" (seed: u64) {
  board = with_each_site(random_board(seed), site => Site { ..site, power: :grid })
  expect reasons_for(board).all(entry => entry.1 != :short_of_fuel)
}

test "the reason that's given for a site is true of that site" (seed: u64) {
  slowness = each(1, 4, 9)
  board = with_each_site(random_board(seed), site => slowed(site, slowness))
  present = Outlook(board, noon)
  followed = present.with_jobs(make_plan(present, 99).jobs_through(99))
  with_it = in_the_end(board, [])
  for (site, given) in reasons_for(board) {
    without_it = in_the_end(board, [site.id])
    is_linked = with_it.live_hours(site.id).has(0)
    is_relay = without_it.live_sites().size < with_it.live_sites().size - 1
    served = board.villages.filter(village => village.people > 0 and site.villages.has(village.id))
    expect match given {
      :no_path => not is_linked
      :short_of_fuel => without_it.people_at(0) < with_it.people_at(0)
      :serves_nobody => is_linked and served.is_empty() and not is_relay
      :covered => is_linked
        and not served.is_empty()
        and served.all(village => followed.coverage.hours(village.id) != no_hours)
    }
  }
}
