import ./samples { noon }

test "the example is untouched only until anything on it is changed" {
  var board = example_board(noon).replacing(example_board(noon))
  expect is_untouched_example(board)

  site = copy board.sites[each(0..Tower.all.size)]
  match each("note", "fuel", "order", "team", "recall", "village") {
    "note" => board.update_site(Site { ..site, notes: "Gate is locked" })
    "fuel" => board.update_site(Site { ..site, power: samples.generator(1) })
    "order" =>
      board.reorder_site(site.id, if site == board.sites[0] { none } else { board.sites[0].id })
    "team" => board.rename_team(board.teams[1].id, "Team Maya")
    "recall" => board.recall(board.teams[0].id, :repair(board.sites[2].id), noon)
    else => board.add_village("Poblacion", 1)
  }

  expect not is_untouched_example(board)
}
