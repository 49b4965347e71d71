import json
import test_tabs { BrowserTab, css, open_tab, wait }
import ../rules/board { Board }
import ../rules/samples { with_teams }
import ../state { Saved }
import ./pages { add_team, choose, open_file, open_schedule }

with test_tabs

fn names(tab: BrowserTab) -> List<Text> { tab.texts(css(".lane h3")) }

test "teams are added, renamed and removed, and that's saved and can be undone" {
  tab = open_schedule(Board())
  add_team(tab, " Agila ")
  add_team(tab, "agila", kind: "Fuel truck")
  expect tab.is_visible("Another team already has that name.")
  tab.type("Team name", "Tanker")
  tab.click("Save team")
  expect tab.texts(css(".lane > header .hint")) == ["Crew", "Fuel truck"]

  tab.click("Edit team Agila")
  tab.type("Team name", "Lawin")
  tab.click("Save team")
  tab.click("Edit team Tanker")
  tab.click("Remove team")
  expect names(tab) == ["Lawin"]
  tab.click("Undo")
  tab.reload()
  tab.click("Schedule")
  expect names(tab) == ["Lawin", "Tanker"]
}

test "a board with nothing but a team counts as work" {
  tab = open_schedule(with_teams(Board(), crews: ["Agila"]))
  choose(tab, "Load the example")
  expect tab.is_visible("Replace this board?")
}

test "a team's form keeps another tab's new name, and can't bring back a team that it removed" {
  set_time_limit(120s)
  (first, second) = (open_schedule(with_teams(Board(), crews: ["Agila"])), open_tab("/"))
  second.click("Schedule")
  first.click("Edit team Agila")
  second.click("Edit team Agila")
  second.type("Team name", "Lawin")
  second.click("Save team")
  wait(1s)
  first.click("Save team")
  expect names(first) == ["Lawin"]

  first.click("Edit team Lawin")
  second.click("Edit team Lawin")
  second.click("Remove team")
  wait(1s)
  first.click("Save team")
  expect first.is_visible("This team has been removed in another tab.") and names(first).is_empty()
}

test "the forty-first team is refused" {
  names_taken: List<Text> = List.filled_by(40, at => "Crew {at}")
  tab = open_schedule(with_teams(Board(), crews: names_taken.map(name => name[..])))
  add_team(tab, "One more")
  expect tab.is_visible("A board can have up to 40 teams.") and names(tab).size == 40
}

test "a file with two teams of one name is refused, and such a save is kept as it is" {
  set_time_limit(120s)
  sound = json.encode(Saved { board: with_teams(Board(), crews: ["Agila"], trucks: ["Tanker"]) })
  faulty = sound.replace("Tanker", "agila")
  tab = open_tab("/")
  open_file(tab, faulty)
  expect tab.is_visible("That file has two teams named “agila”, so nothing was changed.")
  tab.click("Cancel")
  tab.store(:unsent, "board", faulty)
  tab.click("Download the saved text")
  expect tab.downloads().map(file => file.text()) == [faulty]
}
