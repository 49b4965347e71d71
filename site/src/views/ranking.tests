import test_tabs { BrowserTab, css, open_tab }
import ../rules/example { example_board }
import ../rules/samples { board_of, generator, tower, with_teams }
import ../rules/sites { Link, Power, SiteId }
import ./boards { fueled, towers_behind_a_ridge }
import ./pages { adds, figures, in_ranking, open_board, open_older_example, open_schedule, send }

with test_tabs

test "the example is ranked as it was by hand" {
  tab = if each(true, false) { open_tab("/") } else { open_older_example() }
  expect tab.texts(css(".step .job strong")) == [
    "Refuel Bato Ridge",
    "Refuel San Miguel",
    "Repair Summit Relay",
    "Repair Viga",
    "Refuel Igang",
    "Fix link Baras → Gigmoto",
    "Repair Puraran",
    "Repair Pandan",
    "Repair Bagamanoc",
    "Refuel Bagamanoc",
  ]
  expect tab.texts(css(".step h3"))[..3] == [
    "Keeps 11,000 people connected",
    "Restores 11,900 people, keeps 2,800 connected",
    "Restores 1,900 people",
  ]

  // Each is a number of people, times the hours that they gain before hour 48.
  gains = [
    7500 * 44 + 3500 * 31,
    11_900 * 42 + 2800 * 31,
    1900 * 46,
    3200 * 44,
    1100 * 44,
    3800 * 39,
    3000 * 41,
  ]
  expect tab.texts(css(".step footer span"))
    == gains.map(gain => "{gain.with_commas()} person-hours")
  expect tab.texts(css(".step footer strong"))[1] == "53,327 per work hour"
  expect tab.is_visible("Under way, and worth 387,000 person-hours.")
  expect tab.texts(css(".is-blocked .rank")) == ["6", "7"]
}

test "steps say what they depend on, and when a truck has to leave" {
  tab = open_tab("/")
  expect tab.texts(css(".together")) == ["These do more together", "These only help together"]
  expect tab.texts(css(".relies"))
    == ["Counts on step 1.", "Counts on step 1.", "Counts on step 2."]
  expect tab.texts(css(".step small"))[..5] == [
    "1 trip of 2 h, leave within 2 h",
    "1 trip of 2 h, leave within 15 h",
    "6 h of work, no use alone",
    "3 h of work, no use alone",
    "1 trip of 2 h, leave now, the tank is dry",
  ]
}

test "a step names the crews, the steps and the trucks that it counts on" {
  set_time_limit(120s)
  towers = [
    tower("Hub", power: fueled(0h, tank_hours: 72), is_gateway: true),
    tower("Ridge", stage: :assessed, fed_by: [1], serves: [1], repair_hours: 3),
    tower("Spur", stage: :assessed, fed_by: [2], serves: [2]),
    tower("Town", stage: :assessed, fed_by: [3], serves: [3], repair_hours: 8),
  ]
  board = with_teams(board_of(towers, [100, 4000, 500]), crews: ["Agila"], trucks: ["Bowser"])
  tab = open_schedule(board)
  send(tab, "Agila", "Repair Ridge")
  send(tab, "Bowser", "Refuel Hub")
  expect tab.texts(css(".step .job strong, .relies, .step footer span")) == [
    "Repair Spur",
    "Counts on the crew at Ridge and the truck to Hub.",
    "176,000 person-hours",
    "Repair Town",
    "Counts on the crew at Ridge, step 1 and the truck to Hub.",
    "20,000 person-hours",
  ]
  expect adds(tab, "185,000")
}

test "a step doesn't keep people connected who have no signal yet" {
  tab = open_board(
    board_of(
      [
        tower("Slow", stage: :assigned, serves: [1], repair_hours: 20, is_gateway: true),
        tower("Quick", stage: :assessed, serves: [1], is_gateway: true),
      ],
      [9000],
    )
  )
  expect figures(tab)[0] == "0"
  expect tab.texts(css(".step h3")) == ["Reaches 9,000 people sooner"]
}

test "a job leaves the ranking once it's done or has a crew" {
  tab = open_tab("/")
  tab.click(in_ranking("Mark link fixed: Gigmoto"))
  expect figures(tab)[0] == "40,600" and tab.count(css(".step")) == 6
  tab.click(in_ranking("Mark refueled: San Miguel"))
  tab.click(in_ranking("Assign crew: Summit Relay"))
  expect tab.texts(css(".under-way strong")) == ["Codon", "Summit Relay"]
  expect tab.texts(css(".relies"))[0] == "Counts on the crew at Summit Relay."
}

test "a double click doesn't also finish the job that moves up" {
  twins = [1, 2].map(n => tower("Site {n}", stage: :assigned, serves: [n], is_gateway: true))
  tab = open_board(board_of(twins, [100, 20]))
  tab.double_click(in_ranking("Mark repaired: Site 1"))
  expect figures(tab)[0] == "100"
}

test "a long ranking comes in batches, and then says what it left out" {
  useful = List.filled_by(
    11,
    at => tower("Site {at}", stage: :assessed, serves: [at + 1], is_gateway: true),
  )
  useless = [
    tower("Lost", stage: :assessed, serves: [12]),
    tower("Spare", stage: :assessed, fed_by: [1], serves: [1]),
    tower("Relay", stage: :assessed, fed_by: [1]),
    tower(
      "Small tank",
      stage: :assessed,
      fed_by: [1],
      serves: [12],
      power: generator(0, tank_hours: 1),
      repair_hours: 1,
    ),
  ]
  tab = open_board(board_of(useful + useless, List.filled(12, 100)))
  expect tab.count(css(".step")) == 10 and tab.count(css(".left-out")) == 0
  tab.click("Rank more")
  expect tab.count(css(".step")) == 12
  expect tab.texts(css(".step .job strong"))[11..] == ["Repair Small tank", "Refuel Small tank"]
  expect tab.texts(css(".left-out")) == [
    "Lost: no chain of links leads to it from the main network.",
    "Spare: its villages are reached without it.",
    "Relay: it serves nobody, and no site needs it as a relay.",
  ]
}

test "a relay isn't called needless when the tower behind it is short of fuel" {
  small_tank = generator(0, tank_hours: 8)
  tab = open_board(
    board_of(
      [
        tower("Relay", stage: :assessed, repair_hours: 10, is_gateway: true),
        tower("Hill", fed_by: [1], serves: [1], power: small_tank),
      ],
      [9000],
    )
  )
  expect tab.texts(css(".step .job strong")) == ["Repair Relay", "Refuel Hill"]
  expect tab.count(css(".left-out")) == 0
}

test "a truck that's already late is told to leave now" {
  tab = open_board(example_board(Clock.now() - 3h))
  expect tab.texts(css(".step small"))[0] == "1 trip of 2 h, leave now"
}

test "a truck's deadline allows for the repair, if the generator isn't running yet" {
  hub = tower("Hub", stage: :assigned, serves: [1], power: generator(60), is_gateway: true)
  expect open_board(board_of([hub], [100])).texts(css(".step small"))
    == ["1 trip of 2 h, leave within 3 h"]
}

test "a step's bar is its share of the best score" {
  // The second step scores 53,327, and the first 219,250.
  style = open_tab("/").attribute(css(".step:nth-of-type(2) footer"), "style") else ""
  expect style.contains("--share: 24%")
}

// A step's heading, its person-hours and its score.
fn worth(tab: BrowserTab) -> List<Text> { tab.texts(css(".step h3, .step footer > *")) }

test "a repair is ranked with the fuel runs that the tower behind it needs" {
  tab = open_board(board_of(towers_behind_a_ridge(), [9000]))
  expect tab.texts(css(".step .job strong")) == ["Repair Ridge", "Refuel Town"]
  expect tab.texts(css(".together")) == ["These only help together"]
  expect tab.texts(css(".step small")) == [
    "10 h of work, no use alone",
    "5 trips of 2 h, one every 8 h, the first must leave within 6 h, no use alone",
  ]
  expect worth(tab) == ["Restores 9,000 people", "342,000 person-hours", "17,100 per work hour"]
}

test "a tank that's nearly full gets its trips, and one fewer after a delivery" {
  tab = open_hub(5000, fueled(10h, tank_hours: 12, trip_hours: 6))
  expect figures(tab)[3] == "in 10 h"
  expect worth(tab)[1..] == ["190,000 person-hours", "7,916 per work hour"]
  expect trips(tab) == ["4 trips of 6 h, one every 12 h, the first must leave within 4 h"]
  tab.click(in_ranking("Mark refueled: Hub"))
  expect figures(tab)[3] == "in 12 h"
  expect worth(tab)[1..] == ["180,000 person-hours", "10,000 per work hour"]
  expect trips(tab) == ["3 trips of 6 h, one every 12 h, the first must leave within 6 h"]
}

test "a dry tank's first truck leaves now, and the tower is dark until it's marked refueled" {
  tab = open_hub(1000, fueled(0h, tank_hours: 24, trip_hours: 3))
  expect figures(tab) == ["0", "0 of 1", "1", "None"]
  expect worth(tab)[1..] == ["45,000 person-hours", "7,500 per work hour"]
  expect trips(tab) == ["2 trips of 3 h, one every 24 h, the first must leave now, the tank is dry"]
}

test "a large tank takes one trip, or none if it will last" {
  low = open_hub(1000, fueled(4h, tank_hours: 72))
  expect worth(low)[1..] == ["44,000 person-hours", "22,000 per work hour"]
  expect trips(low) == ["1 trip of 2 h, leave within 2 h"]
  expect open_hub(1000, fueled(48h, tank_hours: 72)).has_text(css(".ranking"), "Nothing to send")
}

test "a site under repair burns no fuel until its crew would finish" {
  power = fueled(10h, tank_hours: 12)
  cape = tower("Cape", stage: :assigned, fed_by: [1], serves: [1], power: power, repair_hours: 6)
  tab = open_board(board_of([tower("Hub", is_gateway: true), cape], [2000]))
  expect worth(tab)[1..] == ["64,000 person-hours", "10,666 per work hour"]
  expect trips(tab) == ["3 trips of 2 h, one every 12 h, the first must leave within 14 h"]
}

fn trips(tab: BrowserTab) -> List<Text> { tab.texts(css(".step small")) }

fn open_hub(people: Int, power: Power) -> BrowserTab {
  open_board(board_of([tower("Hub", serves: [1], power: power, is_gateway: true)], [people]))
}

test "a spare site on a two-way link is left out because it serves nobody" {
  var towers = towers_behind_a_ridge() + [tower("Spare", stage: :assessed, fed_by: [3])]
  towers[2].links.push(Link { source: SiteId(4) })
  tab = open_board(board_of(towers, [9000]))
  expect tab.texts(css(".left-out"))
    == ["Spare: it serves nobody, and no site needs it as a relay."]
  expect tab.texts(css(".step .job strong")) == ["Repair Ridge", "Refuel Town"]
  expect worth(tab) == ["Restores 9,000 people", "342,000 person-hours", "17,100 per work hour"]
}

test "a relay that a site is waiting for isn't said to be needed by none" {
  tab = open_board(
    board_of(
      [
        tower("Hub", serves: [1], is_gateway: true),
        tower("Relay", stage: :assessed, fed_by: [1]),
        tower("Hill", fed_by: [2], serves: [1]),
      ],
      [9000],
    )
  )
  expect tab.texts(css(".left-out"))
    == ["Relay: it serves nobody, and the sites that need it as a relay would reach nobody new."]
}
