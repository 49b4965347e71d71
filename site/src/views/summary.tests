import test_tabs { css, open_tab, wait }
import ../rules/board { Board }
import ../rules/example { example_board }
import ./pages { figures, open_board }

with test_tabs

test "the example's figures count each village once" {
  tab = open_tab("/")

  // Virac Hub has 15,800, San Andres 7,800, San Miguel 6,300 and Baras 6,000. Bato Ridge adds only
  // 1,500, since it shares Cabugao with San Miguel.
  expect figures(tab) == ["37,400", "5 of 16", "4", "in 4 h"]
  expect tab.texts(css(".summary dd:last-child")) == [
    "52% of 71,300",
    "9 marked repaired",
    "3 cut off, 1 out of fuel",
    "Bato Ridge, 7,500 people",
  ]
}

test "a generator that runs dry takes the site behind it too" {
  tab = open_board(example_board(Clock.now().round_down(1m) - 3h - 58m))
  wait(1m)
  expect figures(tab) == ["37,400", "5 of 16", "4", "in 1 min"]
  wait(1m)
  expect figures(tab) == ["29,900", "3 of 16", "6", "in 13 h"]
}

test "an empty board has no figures to divide by" {
  expect figures(open_board(Board())) == ["0", "0 of 0", "0", "None"]
}
