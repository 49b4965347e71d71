// What the page tests share.
import json
import test_tabs { BrowserTab, css, open_tab, role }
import ../rules/board { Board }
import ../rules/samples { board_of, generator, tower }
import ../rules/sites { Power, Site }
import ../state { Saved }

pub fn open_board(board: Board) -> BrowserTab {
  tab = open_tab("/")
  tab.store(:unsent, "board", json.encode(Saved { board }))
  tab
}

pub fn pick(tab: BrowserTab, field: Str, typed: Str, option: Str) {
  tab.type(field, typed)
  tab.click(role(:option, option))
  tab.click("Site name")
}

// People with signal, sites live, repaired but dark, and the next to go dark.
pub fn figures(tab: BrowserTab) -> List<Text> { tab.texts(css(".summary .figure")) }

// One site with an hour of fuel, as read by a clock that's ten hours ahead of this one.
pub fn board_from_the_future() -> Board {
  power = generator(60, read_at: Clock.now().round_down(1m) + 10h)
  board_of([tower("Hub", serves: [1], power: power, is_gateway: true)], [500])
}

// A generator whose gauge has just been read.
pub fn fueled(left: Duration, tank_hours: Int, trip_hours: Int = 2) -> Power {
  now = Clock.now().round_down(1m)
  generator(left / 1m, tank_hours: tank_hours, trip_hours: trip_hours, read_at: now)
}

// Town's full tank won't outlast the repair of the relay that it's waiting for.
pub fn towers_behind_a_ridge() -> List<Site> {
  [
    tower("Hub", is_gateway: true),
    tower("Ridge", stage: :assessed, fed_by: [1], repair_hours: 10),
    tower("Town", fed_by: [2], serves: [1], power: fueled(8h, tank_hours: 8)),
  ]
}

// This needs the Schedule tab to be showing.
pub fn add_team(tab: BrowserTab, name: Str, kind: Str = "Crew") {
  tab.click("Add team")
  tab.type("Team name", name)
  tab.type("Kind", kind)
  tab.click("Save team")
}
