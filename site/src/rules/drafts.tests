import ./samples { board_of, tower, with_teams }

test "each thing that's wrong with a draft is found, and named" {
  board = board_of([tower("Hub", serves: [1, 2]), tower("Hill", fed_by: [1])], [5, 6])
  sound = json.encode(board)
  expect json.decode<Draft>(sound).fault() is none

  (was, now, found) = each(
    (`"next_id":5`, `"next_id":4`, Fault.bad_ids),
    (`"id":2`, `"id":1`, Fault.bad_ids),
    ("Hill", " ", Fault.no_name),
    ("Village 2", "", Fault.no_name),
    ("Hill", "hub", Fault.same_site("hub")),
    ("Village 2", "village1", Fault.same_village("village1")),
    (`"source":1`, `"source":2`, Fault.bad_link("Hill")),
    (`"source":1`, `"source":9`, Fault.bad_link("Hill")),
    (`"source":1`, `"source":1},{"source":1`, Fault.bad_link("Hill")),
    ("[3,4]", "[3,9]", Fault.bad_village("Hub")),
    ("[3,4]", "[3,3]", Fault.bad_village("Hub")),
  )
  expect json.decode<Draft>(sound.replace(was, now)).fault() == found
}

test "each thing that's wrong with a draft's teams is found" {
  sound = json.encode(with_teams(board_of([]), crews: ["Agila"], trucks: ["Tanker"]))
  expect json.decode<Draft>(sound).fault() is none

  more = List.filled_by(39, at => "\{\"id\":{-at},\"name\":\"{at}\",\"kind\":\"crew\"},").join("")
  (was, now, found) = each(
    (`"next_id":3`, `"next_id":2`, Fault.bad_ids),
    (`"id":2`, `"id":1`, Fault.bad_ids),
    ("Tanker", " ", Fault.no_team_name),
    ("Tanker", "agila", Fault.same_team("agila")),
    (`"teams":[`, "\"teams\":[{more}", Fault.too_many_teams),
  )
  expect json.decode<Draft>(sound.replace(was, now)).fault() == found
}
