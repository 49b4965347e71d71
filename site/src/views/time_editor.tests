import json
import test_tabs { BrowserTab, css, open_tab, wait }
import ../rules/samples { board_of, tower, with_sent, with_teams, with_update }
import ../rules/sites { SiteId }
import ../state { Saved }
import ./boards { far_hub, three_towns }
import ./pages {
  adds, choose, copied_lines, figures, forecast, lane, open_board, open_file, open_schedule,
  open_time_form, save_time, send, under_way, unfit, update_time,
}

with test_tabs

fn agila_at_alto() -> BrowserTab {
  tab = open_schedule(three_towns(["Agila"]))
  send(tab, "Agila", "Repair Alto")
  tab
}

test "a later time moves the schedule, the chart and the report, and can be undone" {
  set_time_limit(120s)
  tab = agila_at_alto()
  wait(3h)
  tab.click(css(".lane [aria-label='Update time: Agila']"))
  save_time(tab, "3")
  expect under_way(tab) == ["Alto", "Agila is on it, due in 3 h"]
  expect tab.is_visible("Under way, and worth 270,000 person-hours.")
  expect lane(tab, 1) == [
    "Repair Alto",
    "9:00 AM to 3:00 PM, sent and due in 3 h",
    "Repair Baras",
    "3:00 PM to 9:00 PM",
    "Repair Cove",
    "9:00 PM to 11:00 PM",
  ]
  expect adds(tab, "405,500")
  expect forecast(tab, 2) == ["With the schedule 0"]
    and forecast(tab, 3) == ["With the schedule 6,000"]
  lines = copied_lines(tab)
  expect lines.has("Repair Alto: Agila, due in 3 h.")
    and lines[lines.size - 4..] == [
      "Adds 405,500 person-hours to doing nothing.",
      "Agila: Repair Alto, 9:00 AM to 3:00 PM, sent and due in 3 h.",
      "Agila: Repair Baras, 3:00 PM to 9:00 PM.",
      "Agila: Repair Cove, 9:00 PM to 11:00 PM.",
    ]

  tab.click("Site cards")
  expect tab.is_visible("4 h to repair") and tab.is_visible("Agila, due in 3 h")
  tab.click("Undo")
  expect under_way(tab) == ["Alto", "Agila is on it, due in 1 h"]
  tab.click("Redo")
  tab.reload()
  expect under_way(tab) == ["Alto", "Agila is on it, due in 3 h"]
}

test "overdue work takes a new time, runs overdue again, and takes another" {
  set_time_limit(120s)
  tab = agila_at_alto()
  wait(5h)
  expect under_way(tab) == ["Alto", "Agila is on it, overdue"]
  update_time(tab, "Agila", "", minutes: "20")
  expect under_way(tab) == ["Alto", "Agila is on it, due in 20 min"]
  expect lane(tab, 1)[2..4] == ["Repair Baras", "2:20 PM to 8:20 PM"]
  wait(20m)
  expect under_way(tab) == ["Alto", "Agila is on it, overdue"] and figures(tab)[0] == "0"
  expect lane(tab, 1)[2..4] == ["Repair Baras", "3:20 PM to 9:20 PM"]
  update_time(tab, "Agila", "0", minutes: "90")
  expect under_way(tab) == ["Alto", "Agila is on it, due in 1 h 30 min"]
}

test "a time has to be from 1 minute to 72 hours" {
  set_time_limit(120s)
  tab = agila_at_alto()
  for (hours, minutes) in [
    ("", ""), ("", "0"), ("-1", ""), ("72", "1"), ("-1", "90"), ("2", "-5"),
  ] {
    update_time(tab, "Agila", hours, minutes: minutes)
    expect tab.is_visible("Enter a time from 1 minute to 72 hours, with no minus sign.")
    tab.click("Cancel")
    expect under_way(tab) == ["Alto", "Agila is on it, due in 4 h"]
  }

  // A field that isn't a whole number doesn't count as blank.
  update_time(tab, "Agila", "1.5", minutes: "10")
  expect tab.is_visible("Enter whole hours and whole minutes.")
  tab.click("Cancel")
  expect under_way(tab) == ["Alto", "Agila is on it, due in 4 h"]

  update_time(tab, "Agila", "72")
  expect under_way(tab) == ["Alto", "Agila is on it, due in 72 h"] and adds(tab, "0")
  expect unfit(tab) == [
    "Repair Baras No crew is free before hour 48.",
    "Repair Cove No crew is free before hour 48.",
  ]
}

test "a time can't be saved for a sending that another tab has ended" {
  set_time_limit(120s)
  (first, second) = (agila_at_alto(), open_tab("/"))
  open_time_form(first, "Agila")
  (ending, next, due) =
    each(("Mark repaired: Alto", "Baras", "6 h"), ("Recall Agila", "Alto", "4 h"))
  second.click(ending)
  wait(1s)
  send(second, "Agila", "Repair {next}")
  save_time(first, "2")
  expect first.is_visible("This sending has ended meanwhile, so the time wasn't saved.")
  first.click("Cancel")
  expect under_way(first) == [next, "Agila is on it, due in {due}"]
  expect under_way(second) == under_way(first)
}

test "two tabs can update two teams at once" {
  set_time_limit(120s)
  (first, second) = (open_board(three_towns(["Agila", "Lawin"])), open_tab("/"))
  send(first, "Agila", "Repair Alto")
  send(first, "Lawin", "Repair Baras")
  open_time_form(first, "Agila")
  update_time(second, "Lawin", "1")
  save_time(first, "9")
  expect under_way(first)
    == ["Alto", "Agila is on it, due in 9 h", "Baras", "Lawin is on it, due in 1 h"]
}

test "an early truck brings the later trips forward, and its next sending takes the usual hours" {
  set_time_limit(120s)
  tab = open_schedule(far_hub(["Tanker"]))
  send(tab, "Tanker", "Refuel Hub")
  update_time(tab, "Tanker", "4")
  expect figures(tab) == ["5,000", "1 of 1", "0", "in 10 h"]
  expect tab.texts(css(".step small, .step footer > *")) == [
    "3 trips of 6 h, one every 12 h, the first must leave within 10 h",
    "160,000 person-hours",
    "8,888 per work hour",
  ]
  expect tab.texts(css(".about small")) == [
    "9:00 AM to 1:00 PM, sent and due in 4 h",
    "7:00 PM to Mar 2, 1:00 AM",
    "Mar 2, 7:00 AM to 1:00 PM",
    "Mar 2, 7:00 PM to Mar 3, 1:00 AM",
  ]
  expect adds(tab, "190,000")
  tab.click(css(".lane [aria-label='Recall Tanker']"))
  wait(1s)
  send(tab, "Tanker", "Refuel Hub")
  expect under_way(tab) == ["Refuel Hub", "Tanker is on it, due in 6 h"]
}

test "a truck that will come after the tank is dry is covered for by a free one" {
  set_time_limit(120s)
  tab = open_schedule(far_hub(["Tanker", "Bowser"]))
  send(tab, "Bowser", "Refuel Hub")
  update_time(tab, "Bowser", "14")

  // Bowser's fuel lasts from hour 14 to 26, which leaves 4 hours before it and 22 after.
  expect tab.texts(css(".step small, .step footer span")) == [
    "3 trips of 6 h, before and after the late one, the first must leave within 4 h",
    "130,000 person-hours",
  ]
  expect lane(tab, 1)[..2] == ["Refuel Hub", "1:00 PM to 7:00 PM"] and adds(tab, "190,000")
}

test "a delivery frees the truck that's due first" {
  set_time_limit(120s)
  tab = open_board(far_hub(["Bowser", "Tanker"]))
  send(tab, "Bowser", "Refuel Hub")
  wait(1h)
  send(tab, "Tanker", "Refuel Hub")
  update_time(tab, "Tanker", "2")
  wait(2h)
  tab.click(css(".under-way .is-overdue [aria-label='Mark refueled: Hub']"))
  expect under_way(tab) == ["Refuel Hub", "Bowser is on it, due in 3 h"]
}

test "a link's hours don't move an updated fix, which is handed over in a file" {
  set_time_limit(120s)
  isle =
    board_of([tower("Hub", is_gateway: true), tower("Isle", cut_from: [1], serves: [1])], [2000])
  tab = open_schedule(with_teams(isle, crews: ["Agila"]))
  send(tab, "Agila", "Fix link Hub → Isle")
  update_time(tab, "Agila", "5", minutes: "30")
  tab.click("Site cards")
  tab.click("Edit Isle")
  expect tab.value("Hours to fix the link from Hub") == "3"
  tab.type("Hours to fix the link from Hub", "8")
  tab.click("Save site")
  tab.click("Schedule")
  expect lane(tab, 1) == ["Fix link Hub → Isle", "9:00 AM to 2:30 PM, sent and due in 5 h 30 min"]
  choose(tab, "Download this board")

  wait(1h)
  relief = open_tab("/", browser: "relief")
  open_file(relief, tab.downloads()[0].text())
  expect under_way(relief) == ["Fix link Hub → Isle", "Agila is on it, due in 4 h 30 min"]
}

test "a repair's hours don't move its updated time, and its form says so" {
  set_time_limit(120s)
  tab = agila_at_alto()
  update_time(tab, "Agila", "3")
  tab.click("Site cards")
  tab.click("Edit Alto")
  expect tab.is_visible("Agila's time was updated, so these hours don't move it.")
  expect tab.value("Hours of repair") == "4"
  tab.type("Hours of repair", "9")
  tab.click("Save site")
  expect under_way(tab) == ["Alto", "Agila is on it, due in 3 h"]
}

test "an update that's ahead of the clock is never due later than the time that was typed" {
  set_time_limit(120s)
  sent = with_sent(three_towns(["Agila"]), 1, :repair(SiteId(2)), at: Clock.now() - 1h)
  ahead = json.encode(Saved { board: with_update(sent, 1, 2h, at: Clock.now() + 10h) })
  tab = open_tab("/")
  if each(true, false) {
    open_file(tab, ahead)
  } else {
    tab.store(:unsent, "board", ahead)
    wait(5m)
    expect under_way(tab) == ["Alto", "Agila is on it, due in 2 h"]
    expect tab.has_text(css(".alert"), "Some work was given its time later than")
    tab.click("Count down from now")
  }

  wait(2m)
  expect under_way(tab) == ["Alto", "Agila is on it, due in 1 h 58 min"]
  expect not tab.is_visible("Count down from now")
}
