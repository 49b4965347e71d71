import ./samples { board_of, generator, noon, random_board, tower }

fn valley() -> Outlook {
  board = board_of([
    tower("Town", is_gateway: true),
    tower("Broken", stage: :assigned, fed_by: [1]),
    tower("Dry", fed_by: [1, 2], power: generator(0)),
    tower("Stranded", fed_by: [2], cut_from: [1]),
    tower("Both", fed_by: [4], power: generator(0)),
  ])
  Outlook(board, noon)
}

test "each site is dark for its own reason" {
  expect List.filled_by(5, at => condition(valley(), at))
    == [:live, :damaged, :no_fuel, :cut_off, :no_fuel]
}

test "a repaired site waits for fuel, for its links or for both" {
  found = waiting_sites(valley())
    .map(it => (it.site.name, it.needs_fuel, it.links.map(link => Int(link.source))))
  expect found == [("Dry", true, []), ("Stranded", false, [2, 1]), ("Both", true, [4])]
}

test "no site waits without a reason" (seed: u64) {
  expect waiting_sites(Outlook(random_board(seed), noon))
    .all(it => it.needs_fuel or it.needs_signal)
}
