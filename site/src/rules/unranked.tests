import ./board { Board }
import ./plan { make_plan }
import ./samples { in_the_end, noon, people_in_the_end, random_board, slowed_board, with_each_site }

fn reasons_for(board: Board) -> List<(Site, Reason)> {
  present = Outlook(board, noon)
  unranked_sites(present, make_plan(present, 99))
}

test "nobody is left without signal by skipping the sites that are left out" (seed: u64) {
  // Repairs are slow here, so that they often outlast a tank.
  board =
    with_each_site(random_board(seed), site => Site { ..site, repair_hours: site.repair_hours * 4 })
  expect people_in_the_end(board, reasons_for(board).map(entry => entry.0.id))
    == people_in_the_end(board, [])
}

test "the reason that's given for a site is true of that site" (seed: u64) {
  board = slowed_board(seed, each(1, 4, 9))
  present = Outlook(board, noon)
  followed = present.with_jobs(make_plan(present, 99).jobs_through(99))
  with_it = in_the_end(board, [])
  for (site, given) in reasons_for(board) {
    without_it = in_the_end(board, [site.id])
    is_linked = with_it.live_hours(site.id).has(0)
    is_relay = without_it.live_sites().size < with_it.live_sites().size - 1
    served = board.villages.filter(village => village.people > 0 and site.villages.has(village.id))
    expect match given {
      :no_path => not is_linked
      :serves_nobody => is_linked and served.is_empty() and not is_relay
      :relays_to_nobody_new =>
        served.is_empty() and is_relay and without_it.people_at(0) == with_it.people_at(0)
      :covered => is_linked
        and not served.is_empty()
        and served.all(village => followed.coverage.hours(village.id) != no_hours)
    }
  }
}
