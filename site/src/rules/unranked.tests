import ./board { Board }
import ./plan { make_plan }
import ./samples { noon, people_in_the_end, random_board, with_each_site }

fn reasons_for(board: Board) -> List<(Site, Reason)> {
  present = Outlook(board, noon)
  unranked_sites(present, make_plan(present, 99))
}

test "nobody is left without signal by skipping the sites that are said to be no use" (seed: u64) {
  // Repairs are slow here, so that they often outlast a tank.
  board =
    with_each_site(random_board(seed), site => Site { ..site, repair_hours: site.repair_hours * 4 })
  dismissed = reasons_for(board).filter(entry => entry.1 != :short_of_fuel)
  expect people_in_the_end(board, dismissed.map(entry => entry.0.id))
    == people_in_the_end(board, [])
}

test "fuel is never blamed on a board that has no generator" (seed: u64) {
  board = with_each_site(random_board(seed), site => Site { ..site, power: :grid })
  expect reasons_for(board).all(entry => entry.1 != :short_of_fuel)
}
