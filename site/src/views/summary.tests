import test_tabs { css, open_tab, wait }
import ../rules/board { Board }
import ../rules/example { example_board }
import ../rules/samples { board_of, tower }
import ./boards { fueled }
import ./pages { figures, open_board }

with test_tabs

test "the example's figures count each village once" {
  tab = open_tab("/")

  // Virac Hub has 15,800, San Andres 7,800, San Miguel 6,300 and Baras 6,000. Bato Ridge adds only
  // 1,500, since it shares Cabugao with San Miguel.
  expect figures(tab) == ["37,400", "5 of 16", "4", "in 4 h"]
  expect tab.texts(css(".summary dd:last-child")) == [
    "52% of 71,300",
    "9 marked repaired",
    "3 cut off, 1 out of fuel",
    "Bato Ridge, 7,500 people",
  ]
}

test "a generator that runs dry takes the site behind it too" {
  tab = open_board(example_board(Clock.now().round_down(1m) - 3h - 58m))
  wait(1m)
  expect figures(tab) == ["37,400", "5 of 16", "4", "in 1 min"]
  wait(1m)
  expect figures(tab) == ["29,900", "3 of 16", "6", "in 13 h"]
}

test "an empty board has no figures to divide by" {
  expect figures(open_board(Board())) == ["0", "0 of 0", "0", "None"]
}

fn hub_and_spare(people: Int) -> Board {
  hub = tower("Hub", serves: [1], power: fueled(10h, tank_hours: 72), is_gateway: true)
  spare = tower("Spare", fed_by: [1], serves: [1], power: fueled(1h, tank_hours: 72))
  board_of([hub, spare], [people])
}

test "the headline is the first outage that loses people, and the list still has both" {
  tab = open_board(hub_and_spare(5000))
  expect tab.texts(css(".summary div:last-child dd")) == ["in 10 h", "Hub, 5,000 people"]
  expect tab.count(css(".is-urgent")) == 0
  expect tab.texts(css(".going-dark .what p"))
    == ["Fuel runs out at Spare.", "Fuel runs out at Hub."]
}

test "if no outage loses people, the headline is the first" {
  tab = open_board(hub_and_spare(0))
  expect tab.texts(css(".is-urgent dd")) == ["in 1 h", "Spare, 0 people"]
}
