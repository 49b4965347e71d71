import ./board { Board }
import ./plan { make_plan }
import ./samples { noon, random_board }
import ./sites { Link, SiteId }

fn with_each_site(board: Board, changed: fn(Site) -> Site) -> Board {
  var next = copy board
  for site in board.sites { next.update_site(changed(site)) }
  next
}

fn reasons_for(board: Board) -> List<(Site, Reason)> {
  present = Outlook(board, noon)
  unranked_sites(present, make_plan(present, 99))
}

// The people with signal once every site has the grid, and all but the `skipped` ones are fixed.
fn people_in_the_end(board: Board, skipped: [SiteId]) -> Int {
  rebuilt = with_each_site(board, site => Site {
    ..site,
    stage: if skipped.has(site.id) { :assessed } else { :repaired },
    power: :grid,
    links: site.links.map(link => Link { ..link, is_cut: false }),
  })

  Outlook(rebuilt, noon).people_at(0)
}

test "nobody is left without signal by skipping the sites that are said to be no use" (seed: u64) {
  // Repairs are slow here, so that they often outlast a tank.
  board =
    with_each_site(random_board(seed), site => Site { ..site, repair_hours: site.repair_hours * 4 })
  dismissed = reasons_for(board).filter(entry => entry.1 != :short_of_fuel)
  expect people_in_the_end(board, dismissed.map(entry => entry.0.id))
    == people_in_the_end(board, [])
}

test "fuel is never blamed on a board that has no generator" (seed: u64) {
  board = with_each_site(random_board(seed), site => Site { ..site, power: :grid })
  expect reasons_for(board).all(entry => entry.1 != :short_of_fuel)
}
