import json
import test_tabs { BrowserTab, css, open_tab, wait }
import ../rules/board { Board }
import ../rules/samples { OldSave, board_of, draft_of, tower }
import ../state { Saved }
import ./boards { board_from_the_future }
import ./pages { figures, open_board }

with test_tabs

test "after the clock is set back, fuel is never overstated, and can be counted down again" {
  tab = open_board(board_from_the_future())
  expect figures(tab)[3] == "in 1 h"
  expect tab.texts(css(".step small")) == ["1 trip of 2 h, leave now"]
  tab.click("Count down from now")
  wait(2m)
  expect figures(tab)[3] == "in 58 min" and not tab.is_visible("Count down from now")
}

test "a note that's saved while the clock is wrong leaves the fuel's reading alone" {
  tab = open_board(board_from_the_future())
  tab.click("Edit Hub: Dark within 1 h")
  tab.type("Notes", "Gate is locked")
  tab.click("Save site")
  expect tab.is_visible("Count down from now")

  // The clock has now caught up with the reading, as it would if someone put it right.
  wait(10h)
  expect figures(tab) == ["500", "1 of 1", "0", "in 1 h"]
}

fn mends(tab: BrowserTab) -> List<Text> { tab.texts(css(".mends li")) }

test "villages that were merged are named with their populations, until a change is saved" {
  board = board_of(
    [
      tower("Hub", serves: [1], is_gateway: true),
      tower("Hill", stage: :assessed, fed_by: [1], serves: [2]),
    ],
    [500, 900],
  )
  tab = open_board(board)
  expect tab.count(css(".mends")) == 0

  sound = json.encode(Saved { board })
  tab.store(
    :unsent,
    "board",
    sound.replace("Village 1", "Poblacion").replace("Village 2", "Poblacion"),
  )
  expected: List<Text> = [
    "Poblacion (500 people) and Poblacion (900 people) are now one village, Poblacion, of 900 people.",
    "The site Hill now serves Poblacion.",
  ]
  expect figures(tab)[0] == "900" and mends(tab) == expected
  wait(2m)
  tab.reload()
  expect mends(tab) == expected

  tab.click("Site cards")
  tab.set_storage_full(true)
  tab.click("Assign crew: Hill")
  expect mends(tab) == expected
  tab.set_storage_full(false)
  wait(1s)
  tab.click(css(".ranking [aria-label='Mark repaired: Hill']"))
  expect tab.count(css(".mends")) == 0
}

test "whatever differs from an old save is named, and nothing else is" (old_save: OldSave) {
  set_time_limit(120s)
  was = old_save.draft()
  board = json.decode<Board>(json.encode(was))
  tab = open_tab("/")
  tab.store(:unsent, "board", "\{\"board\":{json.encode(was)}}")
  (of_sites, of_villages) = (
    mends(tab).filter(line => line.starts_with("The site ")),
    mends(tab).filter(line => not line.starts_with("The site ")).join("\n"),
  )

  changed = board.sites.filter(site => not was.sites.has(site))
  expect of_sites.size == changed.size
  for at, site in changed { expect of_sites[at].starts_with("The site {site.name} ") }

  // Each village has its own population, by which the notice can be searched for it.
  lost = was.villages.filter(village => not board.villages.has(village))
  for village in lost { expect of_villages.contains("({village.people} people)") }
  expect of_villages.is_empty() == lost.is_empty()
}

test "the notice says what was done to each site and village" {
  was = draft_of(
    [
      tower("Hub", serves: [9]),
      tower("hub", fed_by: [2, 1, 9], serves: [1, 1, 2]),
      tower(""),
      tower("Hill"),
    ],
    [("Bato", 500), (" ", 7)],
  )
  tab = open_tab("/")
  tab.store(:unsent, "board", "\{\"board\":{json.encode(was)}}")
  expect mends(tab) == [
    "A nameless village (7 people) is now Unnamed 2.",
    "The site Hub now serves no village.",
    "The site hub (duplicate) was named hub, lost 2 faulty links and now serves Bato and Unnamed 2.",
    "The site Unnamed 3 had no name.",
  ]
}
