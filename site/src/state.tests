import random
import test_tabs { BrowserTab, open_tab, wait }
import ./rules/samples { board_of, tower }
import ./views/pages { choose, figures, open_board }

with test_tabs

fn stored(tab: BrowserTab) -> Saved { json.decode<Saved>(tab.stored(:unsent, "board") else "") }

type Move = add_site | undo | redo | start_empty | load_example

// A form in another tab knows its site or its village only by the id.
test "an id never comes to stand for another site or village" {
  set_time_limit(120s)
  tab = open_board(board_of([tower("Hub")], [5]))
  var sites = Map.of(stored(tab).board.sites, site => (site.id, site.name))
  var villages = Map.of(stored(tab).board.villages, village => (village.id, village.name))
  var dice = random.new(1)
  for at in 0..60 {
    move = Move.all[dice.below(Move.all.size)]
    match move {
      :add_site => {
        tab.click("Add site")
        tab.type("Site name", "Site {at}")
        tab.click("Save site")
      }
      :undo => tab.press("ctrl+z")
      :redo => tab.press("ctrl+shift+z")
      :start_empty | :load_example => {
        choose(tab, if move == :start_empty { "Start an empty board" } else { "Load the example" })
        if tab.is_visible("Replace") { tab.click("Replace") }
      }
    }

    found = stored(tab).board
    for site in found.sites { expect sites.get_or_insert(site.id, site.name) == site.name }

    for village in found.villages {
      expect villages.get_or_insert(village.id, village.name) == village.name
    }
  }
}

const other_work = Saved { board: board_of([tower("Hub", serves: [1], is_gateway: true)], [500]) }

// A tab that the browser has frozen isn't told what the others save.
fn save_unheard(tab: BrowserTab) {
  tab.store(:unsent, "board", json.encode(other_work), is_heard: false)
}

test "a tab that was frozen can't undo or redo over what another has saved" {
  tab = open_tab("/")
  tab.click("Mark repaired: Codon")
  tab.click("Mark refueled: Igang")
  tab.click("Undo")
  save_unheard(tab)
  tab.click(each("Undo", "Redo"))
  expect stored(tab) == other_work and figures(tab)[0] == "500"
}

test "a tab that was frozen on the example asks before it replaces what another has saved" {
  tab = open_tab("/")
  save_unheard(tab)
  tab.click("Start your own board")
  tab.click("Replace")
  tab.click("Undo")
  expect figures(tab)[0] == "500"
}

test "a tab that was frozen catches up within a minute" {
  tab = open_tab("/")
  save_unheard(tab)
  wait(1m)
  expect figures(tab)[0] == "500"
}

test "a change that the browser had no room for stays on the page, and can be undone" {
  tab = open_tab("/")
  tab.click("Mark repaired: Codon")
  tab.set_storage_full(true)
  tab.click("Mark refueled: Igang")
  tab.click("Mark link fixed: Gigmoto")
  wait(2m)
  expect figures(tab)[0] == "51,500"
  tab.click("Undo")
  expect figures(tab)[0] == "48,300"
}

// A browser that has saved a board with Hub alone, and these numbers.
fn open_numbered(hub_id: Int, next_id: Int) -> BrowserTab {
  sound = json.encode(Saved { board: board_of([tower("Hub", is_gateway: true)]) })
  text = sound.replace(`"id":1`, "\"id\":{hub_id}").replace(`"next_id":2`, "\"next_id\":{next_id}")
  tab = open_tab("/")
  tab.store(:unsent, "board", text)
  tab
}

fn replace_by(tab: BrowserTab, command: Str) {
  choose(tab, command)
  tab.click("Replace")
}

fn add_site_and_village(tab: BrowserTab) {
  tab.click("Add site")
  tab.type("Site name", "Tabaco")
  tab.type("Stage", "Repaired")
  tab.click("New village")
  tab.type("Village name", "Bombon")
  tab.type("People who live there", "300")
  tab.click("Save village")
  tab.click("Save site")
}

test "a new board takes a site and a village, even if the saved one had run out of ids" {
  tab = open_numbered(1, 9223372036854775807)
  replace_by(tab, "Start an empty board")
  add_site_and_village(tab)
  expect figures(tab)[..2] == ["300", "1 of 1"]
}

const odd_numbers: List<(Int, Int)> = [
  (1, Int.max_value()),
  (1, Int.max_value() - 1),
  (Int.max_value() - 1, Int.max_value()),
  (-2, -1),
  (Int.min_value(), Int.min_value() + 1),
]

type Start = as_saved | empty | example | redone

test "whatever numbers were saved, the board takes a site, and a stale form can't change it" {
  set_time_limit(5m)
  (hub_id, next_id) = each(odd_numbers)
  tab = open_numbered(hub_id, next_id)
  other = open_tab("/")
  other.click("Edit Hub: Live")
  other.type("Notes", "Gate is locked")

  start = each(Start.all)
  match start {
    :as_saved => {}
    :empty | :redone => replace_by(tab, "Start an empty board")
    :example => replace_by(tab, "Load the example")
  }

  if start == :redone {
    tab.click("Undo")
    tab.click("Redo")
  }

  add_site_and_village(tab)
  wait(1s)
  other.click("Save site")
  found = stored(tab).board
  added = found.sites.last() else panic("no site was added")
  expect added.name == "Tabaco" and found.people_under(added) == 300

  // A new site's form goes by the id -1, so it couldn't be linked to a site with that id.
  expect found.sites.all(site => Int(site.id) >= 0)
  noted = found.sites.filter(site => site.notes == "Gate is locked").map(site => site.name)
  expect noted == if start == :as_saved { ["Hub"] } else { [] }
}
