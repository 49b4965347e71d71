import test_tabs { css, open_tab }
import ../rules/samples { board_of, generator, tower }
import ./pages { open_board }

with test_tabs

test "outages are listed soonest first, with all that each takes down" {
  tab = open_tab("/")
  expect tab.texts(css(".going-dark strong")) == ["in 4 h", "in 17 h", "in 60 h"]

  // A test's clock starts at 9:00 on March 1.
  expect tab.texts(css(".going-dark strong + small"))[1] == "Mar 2, 2:00 AM"
  expect tab.texts(css(".going-dark .what > *")) == [
    "Fuel runs out at Bato Ridge, which cuts off Baras.",
    "7,500 people will lose signal.",
    "Fuel runs out at San Miguel.",
    "6,300 people will lose signal.",
    "Fuel runs out at San Andres.",
    "7,800 people will lose signal.",
  ]
}

test "a repaired site is shown with every link that it waits for, and what's wrong with each" {
  tab = open_board(board_of([
    tower("Hub", is_gateway: true),
    tower("Broken", stage: :assessed, fed_by: [1]),
    tower("Dry", fed_by: [1], power: generator(0)),
    tower("Alone"),
    tower("Hill", fed_by: [3, 4], cut_from: [1, 2]),
  ]))
  expect tab.texts(css(".still-dark strong")) == ["Dry", "Alone", "Hill"]
  expect tab.texts(css(".needs p")) == [
    "Fuel for its generator", "No link has been entered for it",
    "Link from Dry, which is out of fuel", "Link from Alone, which is cut off",
    "Broken link from Hub", "Broken link from Broken, which is down",
  ]
}

test "a site that lacks both fuel and signal says so everywhere, and is counted once" {
  tab = open_board(board_of([
    tower("North", stage: :assessed, is_gateway: true),
    tower("South", stage: :assessed, is_gateway: true),
    tower("Hill", fed_by: [1, 2], power: generator(0)),
  ]))
  expect tab.texts(css(".needs p")) == [
    "Fuel for its generator",
    "Link from North, which is down",
    "Link from South, which is down",
  ]
  expect tab.texts(css(".summary dd:last-child"))[2] == "0 cut off, 1 out of fuel"
  tab.click("Site cards")
  expect tab.texts(css(".caution")) == ["Waiting for fuel and the link from North or South"]
}
