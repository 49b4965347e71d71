import json
import test_tabs { css, open_tab, wait }
import ../rules/samples { board_of, tower, with_sent, with_teams }
import ../rules/sites { SiteId }
import ../state { Saved }
import ./boards { far_hub, three_towns }
import ./pages { add_team, choose, figures, in_ranking, open_board, open_file, send, under_way }

with test_tabs

test "a sent crew is held, counts down and runs overdue, until its job is marked done" {
  set_time_limit(120s)
  tab = open_board(three_towns(["Agila"]))
  send(tab, "Agila", "Repair Alto")
  tab.click("Site cards")
  expect tab.texts(css("[data-stage=assigned] h3")) == ["Alto"]
  expect tab.is_visible("Agila, due in 4 h")
  tab.click("Send crew: Repair Baras")
  expect tab.is_disabled("Send Agila") and tab.is_visible("Repair Alto, due in 4 h")
  tab.click("Cancel")

  wait(3h)
  expect under_way(tab) == ["Alto", "Agila is on it, due in 1 h"]
  expect tab.is_visible("Under way, and worth 282,000 person-hours.")
  wait(2h)
  expect under_way(tab) == ["Alto", "Agila is on it, overdue"] and figures(tab)[0] == "0"
  expect tab.is_visible("Under way, and worth 282,000 person-hours.")
  tab.click(in_ranking("Mark repaired: Alto"))
  expect figures(tab)[0] == "6,000"
  send(tab, "Agila", "Repair Baras")
  expect under_way(tab) == ["Baras", "Agila is on it, due in 6 h"]
}

test "a recalled repair returns to Assessed, and a card that's assigned by hand holds no team" {
  tab = open_board(three_towns(["Agila"]))
  send(tab, "Agila", "Repair Alto")
  tab.click("Recall Agila")
  expect under_way(tab).is_empty()
  wait(1s)
  tab.click("Assign crew: Alto")
  send(tab, "Agila", "Repair Cove")
  expect under_way(tab) == ["Cove", "Agila is on it, due in 2 h", "Alto", "A crew is on it, 4 h"]
}

test "a sent trip leaves only the later ones in the ranking, and the tank as it is" {
  tab = open_board(far_hub(["Tanker"]))
  send(tab, "Tanker", "Refuel Hub")
  expect figures(tab) == ["5,000", "1 of 1", "0", "in 10 h"]
  expect tab.texts(css(".step small, .step footer > *")) == [
    "3 trips of 6 h, one every 12 h, the first must leave within 12 h",
    "150,000 person-hours",
    "8,333 per work hour",
  ]
  tab.click("Recall Tanker")
  expect tab.texts(css(".step small"))
    == ["4 trips of 6 h, one every 12 h, the first must leave within 4 h"]
}

test "with two trucks on the road, a delivery frees the one that left first" {
  tab = open_board(far_hub(["Tanker", "Bowser"]))
  send(tab, "Bowser", "Refuel Hub")
  wait(1m)
  send(tab, "Tanker", "Refuel Hub")
  tab.click(css(".under-way [aria-label='Mark refueled: Hub']"))
  expect under_way(tab) == ["Refuel Hub", "Tanker is on it, due in 6 h"]
}

test "a crew on a link is handed over in a file, and can't be removed until it's free" {
  set_time_limit(120s)
  isle =
    board_of([tower("Hub", is_gateway: true), tower("Isle", cut_from: [1], serves: [1])], [2000])
  tab = open_board(with_teams(isle, crews: ["Agila"]))
  send(tab, "Agila", "Fix link Hub → Isle")
  expect under_way(tab) == ["Fix link Hub → Isle", "Agila is on it, due in 3 h"]
  expect tab.count(css(".step")) == 0
  choose(tab, "Download this board")

  wait(1h)
  relief = open_tab("/", browser: "relief")
  open_file(relief, tab.downloads()[0].text())
  expect under_way(relief) == ["Fix link Hub → Isle", "Agila is on it, due in 2 h"]
  relief.click("Schedule")
  relief.click("Edit team Agila")
  relief.click("Remove team")
  expect relief.is_visible("This team is out on a job. Recall it, or mark the job done, first.")
  relief.click("Cancel")
  add_team(relief, "agila", kind: "Fuel truck")
  expect relief.is_visible("Another team already has that name.")
  relief.click("Cancel")

  relief.click("Site cards")
  relief.click("Edit Isle")
  relief.click("Remove site")
  expect under_way(relief).is_empty()
  relief.click("Undo")
  expect under_way(relief) == ["Fix link Hub → Isle", "Agila is on it, due in 2 h"]
}

test "two tabs can't give one crew two jobs, or one job two crews" {
  set_time_limit(120s)
  (first, second) = (open_board(three_towns(["Agila", "Lawin"])), open_tab("/"))
  (team, job, reason) = each(
    ("Agila", "Repair Baras", "It's out on another job."),
    ("Lawin", "Repair Alto", "That job already has a crew."),
  )
  second.click("Send: {job}")
  send(first, "Agila", "Repair Alto")

  // The second tab hasn't drawn that yet, as if it had been frozen.
  saved = first.stored(:unsent, "board")
  first.click("Undo")
  wait(1s)
  second.store(:unsent, "board", saved, is_heard: false)
  second.click("Send {team}")
  expect second.is_visible("{team} wasn't sent. {reason}")
  expect second.stored(:unsent, "board") == saved
}

test "work that was sent ahead of the clock is never due later than its hours" {
  ahead = with_sent(three_towns(["Agila"]), 1, :repair(SiteId(2)), at: Clock.now() + 10h)
  tab = open_tab("/")
  if each(true, false) {
    open_file(tab, json.encode(Saved { board: ahead }))
  } else {
    tab.store(:unsent, "board", json.encode(Saved { board: ahead }))
    expect tab.has_text(css(".alert"), "Some work was sent later than")
    tab.click("Count down from now")
  }

  wait(2m)
  expect under_way(tab) == ["Alto", "Agila is on it, due in 3 h 58 min"]
}

test "changing a sent repair's hours moves its due time" {
  tab = open_board(three_towns(["Agila"]))
  send(tab, "Agila", "Repair Alto")
  wait(5m)
  tab.click("Edit Alto: Down · crew assigned")
  expect tab.is_visible("Agila was sent 5 min ago.")
  tab.type("Hours of repair, from sending", "9")
  tab.click("Save site")
  expect under_way(tab) == ["Alto", "Agila is on it, due in 8 h 55 min"]
}
