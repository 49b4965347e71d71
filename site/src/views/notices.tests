import test_tabs { css, wait }
import ./pages { board_from_the_future, figures, open_board }

with test_tabs

test "after the clock is set back, fuel is never overstated, and can be counted down again" {
  tab = open_board(board_from_the_future())
  expect figures(tab)[3] == "in 1 h"
  expect tab.texts(css(".step small")) == ["2 h trip, leave now"]
  tab.click("Count down from now")
  wait(2m)
  expect figures(tab)[3] == "in 58 min" and not tab.is_visible("Count down from now")
}
