import json
import ./drafts
import ./samples { noon }

test "the example is untouched only until anything on it is changed" {
  var board = example_board(noon).replacing(example_board(noon))
  expect is_untouched_example(board)

  site = copy board.sites[each(0..Tower.all.size)]
  match each("note", "fuel", "order", "team", "recall", "time", "village") {
    "note" => board.update_site(Site { ..site, notes: "Gate is locked" })
    "fuel" => board.update_site(Site { ..site, power: samples.generator(1) })
    "order" =>
      board.reorder_site(site.id, if site == board.sites[0] { none } else { board.sites[0].id })
    "team" => board.rename_team(board.teams[1].id, "Team Maya")
    "recall" => board.recall(board.teams[0].id, :repair(board.sites[2].id), noon)
    "time" => board = samples.with_update(board, 1, 3h)
    else => board.add_village("Poblacion", 1)
  }

  expect not is_untouched_example(board)
}

test "an example that was saved before errands had ids is still untouched" {
  var draft = json.decode<drafts.Draft>(json.encode(example_board(noon)))
  if edit draft.teams[0].errand is some(errand) { errand.id = none }
  draft.next_id -= 1
  expect is_untouched_example(json.decode<Board>(json.encode(draft)))
}
