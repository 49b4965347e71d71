import test_tabs { BrowserTab, css, wait }
import ../rules/samples { board_of, tower, with_teams }
import ../rules/sites { Site }
import ./boards { far_hub, fueled, three_towns }
import ./pages {
  add_team, adds, copied_lines, figures, forecast, lane, open_board, open_schedule, send, under_way,
  unfit, update_time,
}

with test_tabs

fn step_jobs(tab: BrowserTab) -> List<Text> { tab.texts(css(".step .job strong")) }

test "one crew takes the repairs in turn, and a second shares them" {
  set_time_limit(120s)
  tab = open_schedule(three_towns(["Agila"]))
  own_figures: List<Text> = ["264,000 person-hours", "126,000 person-hours", "23,000 person-hours"]
  expect lane(tab, 1) == [
    "Repair Alto", "9:00 AM to 1:00 PM", "Repair Baras", "1:00 PM to 7:00 PM", "Repair Cove",
    "7:00 PM to 9:00 PM",
  ]
  expect adds(tab, "396,000") and forecast(tab, 6) == ["With the schedule 6,000"]
  expect tab.texts(css(".step footer span")) == own_figures

  add_team(tab, "Lawin")
  expect lane(tab, 1) == ["Repair Alto", "9:00 AM to 1:00 PM", "Repair Cove", "1:00 PM to 3:00 PM"]
  expect lane(tab, 2) == ["Repair Baras", "9:00 AM to 3:00 PM"]
  expect adds(tab, "411,000") and forecast(tab, 6) == ["With the schedule 9,500"]
  expect tab.texts(css(".step footer span")) == own_figures

  lines = copied_lines(tab)
  expect lines[lines.size - 5..] == [
    "SCHEDULE",
    "Adds 411,000 person-hours to doing nothing.",
    "Agila: Repair Alto, 9:00 AM to 1:00 PM.",
    "Agila: Repair Cove, 1:00 PM to 3:00 PM.",
    "Lawin: Repair Baras, 9:00 AM to 3:00 PM.",
  ]
}

test "the map follows the schedule, but a preview starts its steps now" {
  tab = open_board(three_towns(["Agila"]))
  tab.type("Hours ahead", "6")
  tab.click(css(".future.with-plan"))
  expect tab.texts(css(".tower[data-condition=live] .name")) == ["Hub", "Alto"]
  tab.click("Preview step 2")
  expect tab.texts(css(".future.with-plan")) == ["With steps 1–2 9,000"]
  expect tab.texts(css(".tower[data-condition=live] .name")) == ["Hub", "Alto", "Baras"]
}

test "fuel burns from the end of the scheduled repair, and doesn't fit without a truck" {
  set_time_limit(120s)
  towers = [
    tower("Hub", is_gateway: true),
    tower("Ridge", stage: :assessed, fed_by: [1], repair_hours: 10),
    tower(
      "Town",
      stage: :assessed,
      fed_by: [2],
      serves: [1],
      power: fueled(8h, tank_hours: 8),
      repair_hours: 3,
    ),
  ]
  tab = open_schedule(with_teams(board_of(towers, [9000]), crews: ["Agila"], trucks: ["Tanker"]))
  expect lane(tab, 1)
    == ["Repair Ridge", "9:00 AM to 7:00 PM", "Repair Town", "7:00 PM to 10:00 PM"]
  expect lane(tab, 2).filter(text => text != "Refuel Town") == [
    "Mar 2, 4:00 AM to 6:00 AM",
    "Mar 2, 12:00 PM to 2:00 PM",
    "Mar 2, 8:00 PM to 10:00 PM",
    "Mar 3, 4:00 AM to 6:00 AM",
  ]
  expect adds(tab, "315,000") and unfit(tab).is_empty()

  tab.click("Edit team Tanker")
  tab.click("Remove team")
  expect adds(tab, "72,000") and unfit(tab) == ["Refuel Town There's no fuel truck."]
  lines = copied_lines(tab)
  expect lines[lines.size - 2..] == ["DOESN'T FIT", "Refuel Town. There's no fuel truck."]
}

test "a trip takes the latest slot that's in time, or else says how long the tank is dry" {
  towers = [
    tower("Hub", is_gateway: true),
    tower("East", fed_by: [1], serves: [1], power: fueled(4h, tank_hours: 72)),
    tower("West", fed_by: [1], serves: [2], power: fueled(4h, tank_hours: 72)),
    tower("North", fed_by: [1], serves: [3], power: fueled(5h, tank_hours: 72, trip_hours: 3)),
  ]
  tab = open_schedule(with_teams(board_of(towers, [5000, 3000, 1000]), trucks: ["Tanker"]))
  expect lane(tab, 1) == [
    "Refuel West",
    "9:00 AM to 11:00 AM",
    "Refuel East",
    "11:00 AM to 1:00 PM",
    "Refuel North",
    "1:00 PM to 4:00 PM, tank dry for 2 h",
  ]
  expect adds(tab, "393,000")
}

test "the next job waits for sent work, even when that's overdue" {
  set_time_limit(120s)
  tab = open_schedule(three_towns(["Agila"]))
  tab.click("Send Agila now")
  wait(3h)
  expect lane(tab, 1)[..4] == [
    "Repair Alto",
    "9:00 AM to 1:00 PM, sent and due in 1 h",
    "Repair Baras",
    "1:00 PM to 7:00 PM",
  ]
  wait(2h)
  expect lane(tab, 1)[..4]
    == ["Repair Alto", "9:00 AM to 3:00 PM, sent and overdue", "Repair Baras", "3:00 PM to 9:00 PM"]
  expect figures(tab)[0] == "0"
  tab.click("Mark repaired: Alto")
  expect figures(tab)[0] == "6,000" and lane(tab, 1)[..2] == ["Repair Baras", "2:00 PM to 8:00 PM"]
}

test "a double click on Send now or on Recall acts once" {
  set_time_limit(120s)
  tab = open_schedule(three_towns(["Agila"]))
  tab.double_click("Send Agila now")
  expect under_way(tab) == ["Alto", "Agila is on it, due in 4 h"]
  wait(1s)
  tab.double_click(css(".lane [aria-label='Recall Agila']"))
  expect under_way(tab).is_empty()
}

test "a truck's later trips follow the one that it was sent on" {
  tab = open_schedule(far_hub(["Tanker"]))
  send(tab, "Tanker", "Refuel Hub")
  expect tab.texts(css(".about small")) == [
    "9:00 AM to 3:00 PM, sent and due in 6 h",
    "9:00 PM to Mar 2, 3:00 AM",
    "Mar 2, 9:00 AM to 3:00 PM",
    "Mar 2, 9:00 PM to Mar 3, 3:00 AM",
  ]
  expect adds(tab, "190,000")
  tab.click(css(".lane [aria-label='Recall Tanker']"))
  expect tab.texts(css(".about small")) == [
    "1:00 PM to 7:00 PM",
    "Mar 2, 1:00 AM to 7:00 AM",
    "Mar 2, 1:00 PM to 7:00 PM",
    "Mar 3, 1:00 AM to 7:00 AM",
  ]
}

test "work that ends after hour 48 adds nothing, and unreachable work is left out" {
  slow = [1, 2, 3].map(
    n => tower("Site {n}", stage: :assessed, fed_by: [1], serves: [n], repair_hours: 30)
  )
  towers = [tower("Hub", is_gateway: true)]
    + slow
    + [tower("Cape", stage: :unreachable, fed_by: [1], serves: [4])]
  tab = open_schedule(with_teams(board_of(towers, [3000, 2000, 1000, 9000]), crews: ["Agila"]))
  expect lane(tab, 1) == [
    "Repair Site 1",
    "9:00 AM to Mar 2, 3:00 PM",
    "Repair Site 2",
    "Mar 2, 3:00 PM to Mar 3, 9:00 PM",
  ]
  expect unfit(tab) == ["Repair Site 3 No crew is free before hour 48."]
  expect adds(tab, "54,000") and forecast(tab, 47) == ["With the schedule 3,000"]
  expect tab.is_visible("Send: Repair Site 3") and not tab.is_visible("Send: Repair Cape")

  // The second bar runs from hour 30 to the edge.
  style = tab.attribute(css(".slot:last-child .bar"), "style") else ""
  expect style.contains("left: 62.5%") and style.contains("right: 0%")
}

test "a repair that's assigned by hand is listed, and its share is given" {
  tab = open_schedule(three_towns(["Agila"]))
  tab.click("Assign crew: Baras")
  expect lane(tab, 1) == ["Repair Alto", "9:00 AM to 1:00 PM", "Repair Cove", "1:00 PM to 3:00 PM"]
  expect lane(tab, 2) == ["Repair Baras", "9:00 AM to 3:00 PM"]
  expect tab.texts(css(".worth")) == [
    "Adds 411,000 person-hours to doing nothing. The repairs with no team would give 126,000 of those by themselves.",
  ]
}

// Once Alto is repaired, it reaches the same people as Mast.
fn open_mast_and_alto() -> BrowserTab {
  towers = [
    tower("Hub", is_gateway: true),
    tower("Mast", fed_by: [1], serves: [1], power: fueled(10h, tank_hours: 72, trip_hours: 6)),
    tower("Alto", stage: :assessed, fed_by: [1], serves: [1], repair_hours: 2),
    tower("Baras", stage: :assessed, fed_by: [1], serves: [2]),
  ]
  open_schedule(with_teams(board_of(towers, [5000, 3000]), crews: ["Agila"], trucks: ["Bowser"]))
}

test "a free truck covers for a repair that no crew can get to" {
  set_time_limit(120s)
  tab = open_mast_and_alto()
  expect lane(tab, 1)
    == ["Repair Alto", "9:00 AM to 11:00 AM", "Repair Baras", "11:00 AM to 3:00 PM"]
  expect lane(tab, 2).is_empty() and adds(tab, "316,000")

  send(tab, "Agila", "Repair Baras")
  update_time(tab, "Agila", "60")
  expect step_jobs(tab) == ["Repair Alto"]
  expect unfit(tab) == ["Repair Alto No crew is free before hour 48."]
  expect lane(tab, 2) == ["Refuel Mast", "1:00 PM to 7:00 PM"] and adds(tab, "190,000")
  expect forecast(tab, 10) == ["With the schedule 5,000"]
  expect copied_lines(tab).has("Bowser: Refuel Mast, 1:00 PM to 7:00 PM.")

  tab.click("Send Bowser now")
  expect lane(tab, 2) == ["Refuel Mast", "9:00 AM to 3:00 PM, sent and due in 6 h"]
}

test "a free truck covers the hours until a late crew's repair is done" {
  set_time_limit(120s)
  tab = open_mast_and_alto()
  send(tab, "Agila", "Repair Baras")
  update_time(tab, "Agila", "30")
  expect lane(tab, 1)[2..] == ["Repair Alto", "Mar 2, 3:00 PM to 5:00 PM"]
  expect lane(tab, 2) == ["Refuel Mast", "1:00 PM to 7:00 PM"] and adds(tab, "244,000")
  expect unfit(tab).is_empty()
}

// Hub feeds Ridge, which feeds Town's 20,000 people. One of those two needs a repair, and the other
// has a dry tank. Hub also feeds Mast.
fn open_ridge_and_town(damaged: Str) -> BrowserTab {
  pair = [tower("Ridge", fed_by: [1]), tower("Town", fed_by: [2], serves: [1])].map(site => {
    if site.name == damaged { return Site { ..site, stage: :assessed } }
    Site { ..site, power: fueled(0h, tank_hours: 8, trip_hours: 8) }
  })

  mast = tower("Mast", fed_by: [1], serves: [2], power: fueled(10h, tank_hours: 72, trip_hours: 8))
  towers = [tower("Hub", is_gateway: true)] + pair + [mast]
  open_schedule(with_teams(board_of(towers, [20_000, 3000]), trucks: ["Bowser"]))
}

test "no truck goes to a site that stays cut off, until there's a crew to reconnect it" {
  set_time_limit(120s)
  tab = open_ridge_and_town("Ridge")
  expect step_jobs(tab) == ["Repair Ridge", "Refuel Town", "Refuel Mast"]
  expect lane(tab, 1) == ["Refuel Mast", "11:00 AM to 7:00 PM"] and adds(tab, "114,000")
  expect unfit(tab) == ["Repair Ridge There's no crew."]

  add_team(tab, "Agila")
  expect lane(tab, 2) == ["Repair Ridge", "9:00 AM to 1:00 PM"]
  expect lane(tab, 1).filter(text => text.starts_with("Refuel")) == List.filled(5, "Refuel Town")
  expect unfit(tab) == ["Refuel Mast A trip that it needs can't arrive before hour 48."]
  expect adds(tab, "800,000")
}

test "no truck goes to a relay whose only tower stays down" {
  tab = open_ridge_and_town("Town")
  expect lane(tab, 1) == ["Refuel Mast", "11:00 AM to 7:00 PM"] and adds(tab, "114,000")
  expect unfit(tab) == ["Repair Town There's no crew."]
}

test "changing the villages changes what sent work is worth, and not when it's due" {
  set_time_limit(120s)
  towers = [
    tower("Hub", is_gateway: true),
    tower("Alto", stage: :assessed, fed_by: [1], serves: [1]),
    tower("Mast", fed_by: [1], serves: [2], power: fueled(10h, tank_hours: 72, trip_hours: 6)),
  ]
  board = with_teams(board_of(towers, [6000, 2000]), crews: ["Agila"], trucks: ["Bowser"])
  tab = open_schedule(board)
  send(tab, "Agila", "Repair Alto")
  send(tab, "Bowser", "Refuel Mast")
  both_due: List<Text> = [
    "Alto",
    "Agila is on it, due in 4 h",
    "Refuel Mast",
    "Bowser is on it, due in 6 h",
  ]
  expect adds(tab, "340,000") and under_way(tab) == both_due

  tab.click("Villages")
  tab.click("Edit Village 1")
  tab.type("People who live there", "1000")
  tab.click("Save village")
  tab.click("Schedule")
  expect adds(tab, "120,000") and under_way(tab) == both_due

  tab.click("Villages")
  tab.click("Edit Village 2")
  tab.click("Remove village")
  expect under_way(tab) == both_due
  tab.click("Add village")
  tab.type("Village name", "Agban")
  tab.type("People who live there", "700")
  tab.click("Save village")
  tab.click("Schedule")
  expect adds(tab, "44,000") and under_way(tab) == both_due
}

test "a truck stays on its way to a site that's marked unreachable, whose repair has to wait" {
  set_time_limit(120s)
  power = fueled(0h, tank_hours: 72, trip_hours: 6)
  mast = tower("Mast", stage: :assessed, fed_by: [1], serves: [1], power: power)
  board = board_of([tower("Hub", is_gateway: true), mast], [2000])
  tab = open_board(with_teams(board, crews: ["Agila"], trucks: ["Bowser"]))
  send(tab, "Bowser", "Refuel Mast")
  tab.click("Site cards")
  tab.click("Edit Mast")
  tab.type("Stage", "Unreachable")
  tab.click("Save site")
  tab.click("Schedule")
  expect under_way(tab) == ["Refuel Mast", "Bowser is on it, due in 6 h"]
  expect step_jobs(tab) == ["Repair Mast"] and tab.is_visible("Once a site can be reached")
  expect tab.texts(css(".relies")) == ["Counts on the truck to Mast."]
  expect lane(tab, 1).is_empty() and adds(tab, "0")
}

test "fuel burns from the end of a repair that's assigned by hand" {
  power = fueled(6h, tank_hours: 72, trip_hours: 3)
  towers = [
    tower("Hub", is_gateway: true),
    tower("Mast", stage: :assigned, fed_by: [1], serves: [1], power: power, repair_hours: 5),
    tower("Alto", stage: :assessed, fed_by: [1], serves: [1], repair_hours: 1),
  ]
  tab = open_schedule(with_teams(board_of(towers, [1000]), trucks: ["Bowser"]))
  expect step_jobs(tab) == ["Repair Alto"] and unfit(tab) == ["Repair Alto There's no crew."]
  expect lane(tab, 1) == ["Refuel Mast", "5:00 PM to 8:00 PM"]
  expect tab.texts(css(".worth")) == [
    "Adds 43,000 person-hours to doing nothing. The repairs with no team would give 6,000 of those by themselves.",
  ]
}

test "a relay isn't fueled for a site that has its own line" {
  set_time_limit(120s)
  towers = [
    tower("Hub", is_gateway: true),
    tower("Relay", fed_by: [1], power: fueled(0h, tank_hours: 72)),
    tower("Hill", stage: :assessed, fed_by: [2], serves: [1]),
    tower("Port", fed_by: [2], serves: [2], is_gateway: true),
  ]
  tab = open_schedule(with_teams(board_of(towers, [900, 500]), trucks: ["Bowser"]))
  expect lane(tab, 1).is_empty() and adds(tab, "0")
  expect unfit(tab) == ["Repair Hill There's no crew."]

  add_team(tab, "Agila")
  expect lane(tab, 2) == ["Repair Hill", "9:00 AM to 1:00 PM"]
  expect lane(tab, 1) == ["Refuel Relay", "9:00 AM to 11:00 AM, tank dry for 2 h"]
  expect adds(tab, "39,600")
}

test "a tank that runs dry before its late truck comes is the soonest dry" {
  set_time_limit(120s)
  towers = [
    tower("Hub", is_gateway: true),
    tower("East", fed_by: [1], serves: [1], power: fueled(4h, tank_hours: 12, trip_hours: 4)),
    tower("West", fed_by: [1], serves: [2], power: fueled(16h, tank_hours: 72, trip_hours: 4)),
    tower("Alto", stage: :assessed, fed_by: [1], serves: [1, 2], repair_hours: 1),
  ]
  tab = open_board(with_teams(board_of(towers, [1000, 500]), trucks: ["Bowser", "Tanker"]))
  tab.click("Site cards")
  tab.click("Send truck: Refuel East")
  tab.click("Send Bowser")
  update_time(tab, "Bowser", "8")
  tab.click("Schedule")
  expect step_jobs(tab) == ["Repair Alto"] and unfit(tab) == ["Repair Alto There's no crew."]
  expect lane(tab, 2) == ["Refuel East", "9:00 AM to 1:00 PM"] and adds(tab, "60,000")
  expect lane(tab, 1)[2..] == [
    "Refuel West", "9:00 PM to Mar 2, 1:00 AM", "Refuel East", "Mar 2, 1:00 AM to 5:00 AM",
    "Refuel East", "Mar 2, 1:00 PM to 5:00 PM", "Refuel East", "Mar 3, 1:00 AM to 5:00 AM",
  ]
}
