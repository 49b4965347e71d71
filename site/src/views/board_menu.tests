import test_tabs { BrowserTab, css, open_tab }
import ./pages { figures }

with test_tabs

fn choose(tab: BrowserTab, item: Str) {
  tab.click("More")
  tab.click(item)
}

test "a downloaded board opens in another browser, and a wrong file changes nothing" {
  set_time_limit(120s)
  tab = open_tab("/")
  tab.click("Mark repaired: Codon")
  choose(tab, "Download this board")

  relief = open_tab("/", browser: "night shift")
  relief.add_file("wrong.json", "application/json", "[1, 2]".bytes)
  relief.add_file("board.json", "application/json", tab.downloads()[0].body)
  choose(relief, "Open a board file")
  relief.drop_files(css(".drop-zone"), ["wrong.json"])
  expect relief.is_visible("That isn't a board file, so nothing was changed.")
  expect figures(relief)[0] == "37,400"
  relief.drop_files(css(".drop-zone"), ["board.json"])
  expect figures(relief)[0] == "46,400"
}

test "the untouched example gives way without a question" {
  tab = open_tab("/")
  tab.click("Start your own board")
  expect tab.is_visible("No sites yet") and not tab.is_visible("Start your own board")
  choose(tab, "Load the example")
  expect figures(tab)[0] == "37,400"
}

test "a board with work in it is replaced only after asking, and Undo brings it back" {
  tab = open_tab("/")
  tab.click("Mark repaired: Codon")
  choose(tab, "Start an empty board")
  tab.click("Cancel")
  expect figures(tab)[0] == "46,400"
  choose(tab, "Start an empty board")
  tab.click("Replace")
  expect figures(tab)[0] == "0"
  tab.click("Undo")
  expect figures(tab)[0] == "46,400"
}

test "a damaged save is reported" {
  tab = open_tab("/")
  tab.store(:unsent, "board", "not a board")
  expect tab.is_visible("The board saved in this browser couldn't be read, so this is the example.")
}
