import test_tabs { BrowserTab, css, open_tab, wait }
import ../rules/example { example_board }
import ./pages { figures, open_board, open_older_example }

with test_tabs

fn open_cards() -> BrowserTab {
  tab = open_tab("/")
  tab.click("Site cards")
  tab
}

fn column(tab: BrowserTab, stage: Stage) -> List<Text> {
  tab.texts(css("[data-stage={stage.name}] h3"))
}

fn on_card(label: Str) -> Text { css(".site-card [aria-label='{label}']") }

test "repairing a site lights the repaired one behind it, and that outlasts a reload" {
  tab = open_cards()
  tab.click(on_card("Mark repaired: Codon"))

  // Codon adds 1,700, since San Andres has its other village, and Caramoran adds 7,300.
  expect tab.is_visible("Codon moved to Repaired. Signal is back for 9,000 people.")
  expect column(tab, :assigned).is_empty()
  tab.reload()
  expect figures(tab) == ["46,400", "7 of 16", "3", "in 4 h"]
}

test "a repair behind a dead relay restores nobody, and the page says why" {
  tab = open_cards()
  tab.click(on_card("Assign crew: Viga"))
  expect column(tab, :assigned) == ["Codon", "Viga"]
  tab.click(on_card("Mark repaired: Viga"))
  expect tab.is_visible(
    "Viga moved to Repaired. It's still dark. Waiting for the link from Summit Relay."
  )
  expect figures(tab) == ["37,400", "5 of 16", "5", "in 4 h"]
}

test "cards give a site's facts, and what it's waiting for" {
  tab = open_cards()
  expect tab.texts(css("[data-stage=assigned] .site-card p"))
    == ["4,300 people", "66 h of fuel", "5 h to repair", "Team Agila, due in 5 h"]
  expect tab.texts(css(".caution")) == [
    "Waiting for the link from Codon", "Goes dark in 17 h", "Waiting for the link from Viga",
    "Goes dark in 4 h", "Goes dark in 4 h", "Waiting for the link from Baras", "Waiting for fuel",
  ]
}

test "a card can be dragged back to an earlier stage" {
  tab = open_cards()
  tab.drag(css("p", text: "15,800 people"), css("h3", text: "Summit Relay"))
  expect column(tab, :assessed).has("Virac Hub")
  expect tab.is_visible("Virac Hub moved to Assessed. Signal is lost for 37,400 people.")
}

test "a change can be undone and redone" {
  tab = open_cards()
  expect tab.is_disabled("Undo")
  tab.click(on_card("Mark refueled: Igang"))
  expect figures(tab)[0] == "39,300"
  tab.click("Undo")
  expect figures(tab)[0] == "37,400"
  tab.click("Redo")
  expect figures(tab)[0] == "39,300"
}

test "two tabs keep each other's changes, and neither can undo the other's" {
  set_time_limit(120s)
  (first, second) = (open_cards(), open_cards())
  first.click(on_card("Mark refueled: Igang"))
  second.click(on_card("Mark repaired: Codon"))
  wait(1s)
  expect figures(first)[0] == "48,300" and figures(second)[0] == "48,300"
  expect first.is_disabled("Undo")
}

test "a generator starts to burn when its card reaches Repaired" {
  tab = open_board(example_board(Clock.now() - 3h))
  tab.click("Site cards")
  tab.click(on_card("Mark repaired: Codon"))
  wait(61s)
  expect tab.is_visible("65 h 59 min of fuel")
}

test "an older board's card names its crew, and offers no team" {
  tab = open_older_example()
  expect tab.texts(css(".under-way small")) == ["Team Agila is on it, 5 h"]
  tab.click("Site cards")
  expect tab.texts(css("[data-stage=assigned] .site-card p")).last() == "Team Agila"
  expect tab.count(css("[aria-label^=Send]")) == 0
}
