import test_tabs { css, open_tab, role, wait }
import ../rules/samples { board_of, tower }
import ./boards { board_from_the_future }
import ./pages { add_team, choose, figures, open_board, open_file, pick }

with test_tabs

test "a downloaded board opens in another browser, and a wrong file changes nothing" {
  set_time_limit(120s)
  tab = open_tab("/")
  tab.click("Mark repaired: Codon")
  choose(tab, "Download this board")

  relief = open_tab("/", browser: "night shift")
  relief.add_file("wrong.json", "application/json", "[1, 2]".bytes)
  relief.add_file("board.json", "application/json", tab.downloads()[0].body)
  choose(relief, "Open a board file")
  relief.drop_files(css(".drop-zone"), ["wrong.json"])
  expect relief.is_visible("That isn't a board file, so nothing was changed.")
  expect figures(relief)[0] == "37,400"
  relief.drop_files(css(".drop-zone"), ["board.json"])
  expect figures(relief)[0] == "46,400"
}

test "a file that breaks the forms' rules is refused, and the page says where" {
  set_time_limit(120s)
  board = board_of(
    [tower("Hub", serves: [1, 2], is_gateway: true), tower("Hill", fed_by: [1])],
    [500, 500],
  )
  sound = json.encode(Saved { board })
  tab = open_tab("/")
  choose(tab, "Open a board file")
  for at, (was, now, reason) in [
    ("Village 2", "village1", "That file has two villages named “village1”"),
    (`"Hill"`, `"HÚB"`, "That file has two sites named “HÚB”"),
    (
      `"source":1`,
      `"source":2`,
      "In that file, “Hill” links to itself, to a missing site or twice to one site",
    ),
  ] {
    tab.add_file("{at}.json", "application/json", sound.replace(was, now).bytes)
    tab.drop_files(css(".drop-zone"), ["{at}.json"])
    expect tab.is_visible("{reason}, so nothing was changed.")
    expect figures(tab)[0] == "37,400"
  }
}

test "a saved board with one village under two names is kept, and counts it once" {
  board = board_of([tower("Hub", serves: [1, 2], is_gateway: true)], [500, 500])
  saved = json.encode(Saved { board }).replace("Village 1", "Bato").replace("Village 2", "bato")
  tab = open_tab("/")
  tab.store(:unsent, "board", saved)
  expect figures(tab) == ["500", "1 of 1", "0", "None"]
}

test "a file from a device whose clock is ahead burns its fuel from when it's opened" {
  set_time_limit(120s)
  tab = open_tab("/")
  open_file(tab, json.encode(Saved { board: board_from_the_future() }))
  expect figures(tab) == ["500", "1 of 1", "0", "in 1 h"]
  expect tab.texts(css(".step small")) == ["1 trip of 2 h, leave now"]
  wait(2m)
  tab.reload()
  expect figures(tab)[3] == "in 58 min"
}

test "the untouched example gives way without a question" {
  tab = open_tab("/")
  tab.click("Start your own board")
  expect tab.is_visible("No sites yet") and not tab.is_visible("Start your own board")
  choose(tab, "Load the example")
  expect figures(tab)[0] == "37,400"
}

test "a file opens with no question over the example, even one that was loaded again" {
  set_time_limit(120s)
  tab = open_tab("/")
  choose(tab, "Load the example")
  wait(5m)
  tab.reload()
  open_file(tab, json.encode(legazpi))
  expect figures(tab)[0] == "500"
}

test "a board with work in it is replaced only after asking, and Undo brings it back" {
  tab = open_tab("/")
  tab.click("Mark repaired: Codon")
  choose(tab, "Start an empty board")
  tab.click("Cancel")
  expect figures(tab)[0] == "46,400"
  choose(tab, "Start an empty board")
  tab.click("Replace")
  expect figures(tab)[0] == "0"
  tab.click("Undo")
  expect figures(tab)[0] == "46,400"
}

test "the question says that a change in another tab ends Undo, as it does" {
  set_time_limit(120s)
  tab = open_board(legazpi.board)
  other = open_tab("/")
  choose(tab, "Start an empty board")
  expect tab.has_text(css("dialog"), "A change in another tab also ends Undo")
  tab.click("Replace")
  wait(1s)
  expect tab.is_enabled("Undo")
  other.click("Schedule")
  add_team(other, "Agila")
  wait(1s)
  expect tab.is_disabled("Undo")
}

// What can happen after a board is replaced, and the words that would warn of it.
table Interlude    | warning: Str {
  hours_pass       | "hours"
  tab_is_hidden    | "hidden"
  other_tab_looks  | "opening another tab"
  other_tab_saves  | "change in another tab"
  page_is_reloaded | "reloaded"
  many_changes     | "100 changes"
}

test "Undo brings a replaced board back, unless the question warned of what has happened since" {
  set_time_limit(5m)
  tab = open_board(legazpi.board)
  choose(tab, "Load the example")
  interlude = each(Interlude.all)
  was_warned = tab.has_text(css("dialog"), interlude.warning)
  tab.click("Replace")
  match interlude {
    :hours_pass => wait(3h)
    :tab_is_hidden => {
      tab.hide()
      wait(5m)
      tab.show()
    }
    :other_tab_looks => open_tab("/").click("Villages")
    :other_tab_saves => open_tab("/").click("Mark refueled: Igang")
    :page_is_reloaded => tab.reload()
    :many_changes => {
      tab.click("Site cards")
      for _ in 0..100 {
        wait(1m)
        tab.click(css(".site-card [aria-label='Mark refueled: Igang']"))
      }
    }
  }

  wait(1s)
  while tab.is_enabled("Undo") { tab.press("ctrl+z") }
  expect (tab.stored(:unsent, "board") else "").contains("Legazpi") == not was_warned
}

const legazpi = Saved { board: board_of([tower("Legazpi", serves: [1], is_gateway: true)], [500]) }

test "a file replaces a board with work in it only after asking, and a faulty one never asks" {
  set_time_limit(120s)
  tab = open_tab("/")
  tab.click("Mark repaired: Codon")
  open_file(tab, json.encode(legazpi))
  expect tab.is_visible("Replace this board?")
  tab.click("Cancel")
  expect figures(tab)[0] == "46,400"

  open_file(tab, json.encode(legazpi).replace("Legazpi", ""))
  expect tab.is_visible("That file has a site or a village with no name, so nothing was changed.")
  expect not tab.is_visible("Replace this board?")
  tab.click("Cancel")

  open_file(tab, json.encode(legazpi))
  tab.click("Replace")
  expect figures(tab)[0] == "500" and tab.count(role(:dialog)) == 0
}

test "a save that can't be read is replaced only after asking" {
  tab = open_tab("/")
  tab.store(:unsent, "board", "not a board")
  tab.click("Start your own board")
  expect tab.is_visible("Replace this board?")
  tab.click("Cancel")
  expect tab.stored(:unsent, "board") == "not a board"
}

test "a form that's open in another tab can't change a site on the board that replaced its own" {
  set_time_limit(120s)
  first = open_board(board_of([tower("Hub", is_gateway: true)]))
  second = open_tab("/")
  first.click("Edit Hub: Live")
  first.type("Stage", "Unreachable")
  open_file(second, json.encode(legazpi))
  second.click("Replace")
  wait(1s)
  first.click("Save site")
  expect figures(second)[0] == "500"
  expect first.is_visible("This site has been removed in another tab.")
}

test "whatever numbers a file gives its sites, another can be added and linked to them" {
  set_time_limit(120s)
  (was, now) = each((`"next_id":2`, `"next_id":9223372036854775807`), (`"id":1`, `"id":-1`))
  tab = open_tab("/")
  sound = json.encode(Saved { board: board_of([tower("Hub", is_gateway: true)]) })
  open_file(tab, sound.replace(was, now))
  tab.click("Add site")
  tab.type("Site name", "Hill")
  tab.type("Stage", "Repaired")
  pick(tab, "Gets signal from", "hu", "Hub")
  tab.click("Save site")
  expect figures(tab)[1] == "2 of 2"
}

test "a damaged save is reported" {
  tab = open_tab("/")
  tab.store(:unsent, "board", "not a board")
  expect tab.is_visible("The board saved in this browser couldn't be read, so this is the example.")
}

test "a damaged save downloads exactly as it is" {
  text = each("not a board", "", " \{\"board\": \"Santo Niño\r\n")
  tab = open_tab("/")
  tab.store(:unsent, "board", text)
  tab.click("Download the saved text")
  expect tab.downloads().map(file => file.text()) == [text]
  expect tab.stored(:unsent, "board") == text
}

test "a damaged save can still be downloaded after a change to the example has taken its place" {
  item = "Download the save that couldn't be read"
  tab = open_tab("/")
  tab.click("More")
  expect tab.is_visible("Download this board") and not tab.is_visible(item)
  tab.press("escape")
  tab.store(:unsent, "board", "not a board")
  tab.click("Mark repaired: Codon")
  choose(tab, item)
  expect tab.downloads().map(file => file.text()) == ["not a board"]
  tab.reload()
  choose(tab, item)
  expect tab.downloads().last()?.text() == "not a board"
}
