// What the page tests share.
import json
import test_tabs { BrowserTab, css, open_tab }
import ../rules/board { Board }
import ../state { Saved }

pub fn open_board(board: Board) -> BrowserTab {
  tab = open_tab("/")
  tab.store(:unsent, "board", json.encode(Saved { board }))
  tab
}

// People with signal, sites live, repaired but dark, and the next to go dark.
pub fn figures(tab: BrowserTab) -> List<Text> { tab.texts(css(".summary .figure")) }
