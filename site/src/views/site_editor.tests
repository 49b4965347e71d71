import json
import test_tabs { css, open_tab, role, wait }
import ../rules/board { Board }
import ../rules/samples { board_of, tower }
import ../state { Saved }
import ./pages { figures, open_board, pick }

with test_tabs

test "a first site, with its fuel and a new village, goes live" {
  tab = open_board(Board())
  tab.click("Add site")
  tab.type("Site name", "Tabaco")
  tab.type("Stage", "Repaired")
  tab.type("Power", "It depends on a generator")
  tab.type("Fuel left (hours)", "2.5")
  tab.click("New village")
  tab.type("Village name", "Bombon")
  tab.type("People who live there", "1200")
  tab.click("Save village")
  expect tab.is_visible("1,200 people in all")
  tab.click("Save site")
  expect figures(tab) == ["1,200", "1 of 1", "0", "in 2 h 30 min"]
}

test "a second link brings a site back, until it's marked as broken" {
  tab = open_tab("/")
  tab.click("Edit Panganiban: Cut off")
  pick(tab, "Gets signal from", "vir", "Virac Hub")
  pick(tab, "Villages served", "bug", "Bugao (3,000)")
  tab.click("Save site")
  expect figures(tab)[0] == "46,200"
  tab.click("Edit Panganiban: Live")
  tab.click("The link from Virac Hub is broken")
  tab.type("Hours to fix the link from Virac Hub", "1")
  tab.click("Save site")
  expect figures(tab)[0] == "37,400"
  expect tab.texts(css(".step .job strong"))[0] == "Fix link Virac Hub → Panganiban"
}

test "a new site can be linked to one that a file numbered 0" {
  saved = json.encode(Saved { board: board_of([tower("Hub", is_gateway: true)]) })
  tab = open_tab("/")
  tab.store(:unsent, "board", saved.replace(`"id":1`, `"id":0`))
  tab.click("Add site")
  tab.type("Site name", "Hill")
  tab.type("Stage", "Repaired")
  pick(tab, "Gets signal from", "hu", "Hub")
  tab.click("Save site")
  expect figures(tab)[1] == "2 of 2"
}

test "a form that's refused or closed by mistake keeps what was typed" {
  tab = open_tab("/")
  tab.click("Edit Igang: Out of fuel")
  tab.type("Fuel left (hours)", "73")
  tab.click("Save site")
  expect tab.is_visible("Fuel left has to be from 0 to 72 hours, which is a full tank.")
  tab.type("Fuel left (hours)", "7")
  tab.type("Site name", "viga")
  tab.click("Save site")
  expect tab.has_text(role(:dialog), "Another site already has that name.")
  tab.press("escape")
  tab.click("Keep editing")
  expect tab.value("Site name") == "viga"
  tab.click("Close")
  tab.click("Discard")
  expect figures(tab)[0] == "37,400" and tab.is_disabled("Undo")
}

test "a site that's removed in one tab isn't brought back by a form in another" {
  set_time_limit(120s)
  (first, second) = (open_tab("/"), open_tab("/"))
  first.click("Edit Bato Ridge: Dark within 4 h")
  second.click("Site cards")
  second.click("Edit Bato Ridge")
  second.click("Remove site")
  wait(1s)
  first.click("Save site")
  expect first.is_visible("This site has been removed in another tab.")
  expect figures(second) == ["29,900", "3 of 15", "5", "in 17 h"]
}

test "a link that's marked broken in one tab stays so when a form in another adds a link" {
  set_time_limit(120s)
  (first, second) = (open_tab("/"), open_tab("/"))
  first.click("Edit Baras: Dark within 4 h")
  pick(first, "Gets signal from", "iga", "Igang")
  second.click("Edit Baras: Dark within 4 h")
  second.click("The link from Bato Ridge is broken")
  second.click("Save site")
  wait(1s)
  first.click("Save site")

  // Igang has no fuel, so Baras's 6,000 people are still cut off.
  expect figures(first)[0] == "31,400"
  expect first.is_visible("Link from Igang, which is out of fuel")
}
