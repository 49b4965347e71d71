// What the page tests share.
import json
import test_tabs { BrowserTab, css, open_tab, role }
import ../rules/board { Board }
import ../rules/samples { board_of, generator, tower }
import ../state { Saved }

pub fn open_board(board: Board) -> BrowserTab {
  tab = open_tab("/")
  tab.store(:unsent, "board", json.encode(Saved { board }))
  tab
}

pub fn pick(tab: BrowserTab, field: Str, typed: Str, option: Str) {
  tab.type(field, typed)
  tab.click(role(:option, option))
  tab.click("Site name")
}

// People with signal, sites live, repaired but dark, and the next to go dark.
pub fn figures(tab: BrowserTab) -> List<Text> { tab.texts(css(".summary .figure")) }

// One site with an hour of fuel, as read by a clock that's ten hours ahead of this one.
pub fn board_from_the_future() -> Board {
  power = generator(60, read_at: Clock.now().round_down(1m) + 10h)
  board_of([tower("Hub", serves: [1], power: power, is_gateway: true)], [500])
}
