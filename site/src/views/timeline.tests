import test_tabs { BrowserTab, css, open_tab }
import ../rules/samples { board_of, tower }
import ./boards { fueled }
import ./pages { figures, open_board, open_older_example }

with test_tabs

fn lit(tab: BrowserTab) -> List<Text> { tab.texts(css(".tower[data-condition=live] .name")) }

fn bar(tab: BrowserTab, kind: Str, hour: Int) -> Text? {
  tab.attribute(css(".chart g:nth-child({hour + 1}) .{kind}"), "height")
}

test "looking ahead shows the sites going dark, and leaves the real figures alone" {
  tab = open_older_example()
  tab.type("Hours ahead", "17")
  expect lit(tab) == ["Virac Hub", "San Andres"]

  // The five ready steps reach everyone but Napo's 3,800 and Bugao's 3,000.
  expect tab.texts(css(".future")) == ["If nothing is done 23,600", "With steps 1–5 64,500"]
  expect figures(tab)[0] == "37,400"
  tab.click(css(".future.with-plan"))
  expect lit(tab).size == 13
  tab.click("Back to now")
  expect lit(tab).size == 5
}

test "the bars are each hour's share of the 71,300 people" {
  tab = open_older_example()
  expect [3, 4, 16, 17].map(hour => bar(tab, "idle", hour) else "") == ["52", "41", "41", "33"]
  expect [1, 2, 47].map(hour => bar(tab, "planned", hour) else "") == ["52", "55", "90"]
}

test "a preview shows a step done, until the board changes" {
  tab = open_tab("/")
  tab.click("Site cards")
  tab.click("Preview step 2")
  expect tab.is_visible("Forecast for 6 h from now") and lit(tab).has("Panganiban")
  expect tab.texts(css(".future.with-plan")) == ["With steps 1–2 58,300"]
  tab.click(css(".ranking [aria-label='Mark refueled: Igang']"))
  expect tab.is_visible("People with signal, hour by hour") and not lit(tab).has("Panganiban")
}

test "a preview of a fuel run shows the first delivery" {
  hub = tower("Hub", serves: [1], power: fueled(0h, tank_hours: 8, trip_hours: 3), is_gateway: true)
  tab = open_board(board_of([hub], [100]))
  tab.click("Preview step 1")
  expect tab.is_visible("Forecast for 3 h from now") and lit(tab) == ["Hub"]
}

test "choosing a future from the present goes a day ahead" {
  tab = open_older_example()
  tab.click("With steps 1–5")
  expect tab.is_visible("Forecast for 24 h from now") and lit(tab).size == 13
}

test "with teams, the bars follow the schedule" {
  // Igang has fuel at hour 2, Codon is done at 5, Summit Relay at 6, Viga at 8 and Puraran at 12.
  // The link to Gigmoto is fixed at 10.
  tab = open_tab("/")
  expect [1, 2, 5, 6, 8, 10, 12].map(hour => bar(tab, "planned", hour) else "")
    == ["52", "55", "67", "67", "84", "88", "90"]
}
