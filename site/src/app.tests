import test_tabs { css, open_tab }
import ./rules/samples { board_of, generator, tower, with_sent, with_teams }
import ./rules/sites { SiteId }
import ./views/pages { adds, figures, lane, open_board, send, under_way }

with test_tabs

test "the README's example runs as it's shown" {
  tab = open_tab("/")
  expect figures(tab)[0] == "37,400" and figures(tab)[3] == "in 4 h"
  expect tab.is_visible("Bato Ridge, 7,500 people")
  expect tab.texts(css(".step :is(h3, .job strong, small, footer span)"))[..4] == [
    "Keeps 11,000 people connected",
    "Refuel Bato Ridge",
    "1 trip of 2 h, leave within 2 h",
    "438,500 person-hours",
  ]

  send(tab, "Fuel Truck 1", "Refuel Bato Ridge")
  expect under_way(tab)[2..] == ["Refuel Bato Ridge", "Fuel Truck 1 is on it, due in 2 h"]
  expect figures(tab)[3] == "in 4 h"

  tab.click("Schedule")
  expect lane(tab, 3).filter(text => text.starts_with("Refuel"))
    == ["Refuel Bato Ridge", "Refuel Igang", "Refuel San Miguel"]
  expect adds(tab, "1,633,100")

  tab.click("Mark refueled: Bato Ridge")
  expect under_way(tab) == ["Codon", "Team Agila is on it, due in 5 h"]
  expect figures(tab)[3] == "in 17 h" and tab.is_visible("San Miguel, 2,800 people")
}

test "the shortcuts do what the help says" {
  tab = open_tab("/")
  tab.click("Mark repaired: Codon")
  tab.press("ctrl+z")
  expect figures(tab)[0] == "37,400"
  tab.press("ctrl+shift+z")
  expect figures(tab)[0] == "46,400"
  tab.press("?")
  expect tab.is_visible("Show this help")
  tab.click("Close")
  tab.press("n")
  expect tab.value("Site name") == ""
}

test "every view fits a phone" {
  set_time_limit(120s)
  tab = open_tab("/")
  tab.resize(360, 740)
  for shown in Tab.all {
    tab.click(shown.label)
    expect not tab.overflows_horizontally(css("html"))
  }
}

test "every view fits a phone when sites are named by long codes" {
  set_time_limit(120s)
  code = "CTD_VIRAC_SANISIDRO_RELAY_LTE_0042"
  power = generator(60, read_at: Clock.now().round_down(1m))
  board = board_of(
    [
      tower("{code}A", serves: [1], power: power, is_gateway: true),
      tower("{code}B", stage: :assigned, fed_by: [1]),
      tower("{code}C", stage: :assessed, fed_by: [2], serves: [2]),
      tower("{code}D", fed_by: [3]),
      tower("{code}E", stage: :assessed),
    ],
    [500, 600],
  )
  teamed = with_teams(board, crews: ["{code}F", "{code}G"], trucks: ["{code}H"])
  tab = open_board(each(board, with_sent(teamed, 3, :refuel(SiteId(1)), at: Clock.now() - 1m)))
  tab.resize(360, 740)
  tab.click(each(Tab.all).label)
  expect not tab.overflows_horizontally(css("html"))
}

test "clicking and typing at random breaks nothing" {
  set_time_limit(5m)
  open_tab("/").run_random_steps(120)
}
