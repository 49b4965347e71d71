import ./samples { board_of, random_board, tower }

test "a hub is level with the middle of what it feeds" {
  board =
    board_of([tower("A", fed_by: [3]), tower("B", fed_by: [1, 3]), tower("Hub", is_gateway: true)])
  expect lay_out(board).map(spot => (spot.column, spot.row)) == [(1, 0.0), (1, 1.0), (0, 0.5)]
}

test "no two sites overlap" (seed: u64) {
  spots = lay_out(random_board(seed))
  for at, spot in spots {
    expect spots[..at].all(
      other => other.column != spot.column or (other.row - spot.row).abs() >= 1.0
    )
  }
}

test "moving a card moves nothing on the map" (seed: u64) {
  var board = random_board(seed)
  before = lay_out(board)
  board.reorder_site(board.sites[0].id, none)
  expect lay_out(board) == before[1..] + [before[0]]
}
