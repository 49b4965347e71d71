import test_tabs { css, wait }
import ./pages { board_from_the_future, figures, open_board }

with test_tabs

test "after the clock is set back, fuel is never overstated, and can be counted down again" {
  tab = open_board(board_from_the_future())
  expect figures(tab)[3] == "in 1 h"
  expect tab.texts(css(".step small")) == ["1 trip of 2 h, leave now"]
  tab.click("Count down from now")
  wait(2m)
  expect figures(tab)[3] == "in 58 min" and not tab.is_visible("Count down from now")
}

test "a note that's saved while the clock is wrong leaves the fuel's reading alone" {
  tab = open_board(board_from_the_future())
  tab.click("Edit Hub: Dark within 1 h")
  tab.type("Notes", "Gate is locked")
  tab.click("Save site")
  expect tab.is_visible("Count down from now")

  // The clock has now caught up with the reading, as it would if someone put it right.
  wait(10h)
  expect figures(tab) == ["500", "1 of 1", "0", "in 1 h"]
}
