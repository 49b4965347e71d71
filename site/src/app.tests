import test_tabs { css, open_tab }
import ./views/pages { figures }

with test_tabs

test "the shortcuts do what the help says" {
  tab = open_tab("/")
  tab.click("Mark repaired: Codon")
  tab.press("ctrl+z")
  expect figures(tab)[0] == "37,400"
  tab.press("ctrl+shift+z")
  expect figures(tab)[0] == "46,400"
  tab.press("?")
  expect tab.is_visible("Show this help")
  tab.click("Close")
  tab.press("n")
  expect tab.value("Site name") == ""
}

test "every view fits a phone" {
  set_time_limit(120s)
  tab = open_tab("/")
  tab.resize(360, 740)
  for shown in Tab.all {
    tab.click(shown.label)
    expect not tab.overflows_horizontally(css("html"))
  }
}

test "clicking and typing at random breaks nothing" {
  set_time_limit(5m)
  open_tab("/").run_random_steps(120)
}
