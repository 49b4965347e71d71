import test_tabs { BrowserTab, css, wait }
import ./rules/samples { board_of, tower, with_teams }
import ./views/pages { adds, copied_lines, lane, open_schedule }

with test_tabs

fn open_dozen() -> BrowserTab {
  sites = List.filled_by(12, at => {
    tower("Site {at + 1}", stage: :assessed, fed_by: [1], serves: [at + 1], repair_hours: 1)
  })

  board = board_of([tower("Hub", is_gateway: true)] + sites, List.filled(12, 100))
  tab = open_schedule(with_teams(board, crews: ["Agila"]))
  wait(1s)
  tab
}

fn says_it_is_behind(tab: BrowserTab) -> Bool {
  tab.is_visible("Catching up: the later steps are still being ranked.")
}

test "the schedule has the steps that are behind Rank more" {
  tab = open_dozen()
  expect tab.count(css(".step")) == 10 and not says_it_is_behind(tab)
  expect tab.count(css(".slot")) == 12 and adds(tab, "49,800")
  expect lane(tab, 1)[22..] == ["Repair Site 12", "8:00 PM to 9:00 PM"]
  expect copied_lines(tab).last() == "Agila: Repair Site 12, 8:00 PM to 9:00 PM."

  wait(1m)
  expect lane(tab, 1)[22..] == ["Repair Site 12", "8:01 PM to 9:01 PM"]
    and not says_it_is_behind(tab)
}

test "while it catches up it says so, and is already true of the changed board" {
  tab = open_dozen()
  tab.click("Send Agila now")
  expect says_it_is_behind(tab)
  expect tab.count(css(".slot")) == 12 and tab.count(css(".slot.is-sent")) == 1
  tab.click("Network")
  expect tab.is_visible("With the schedule (catching up)")
  expect copied_lines(tab).has("Catching up: the later steps are still being ranked.")
  wait(1s)
  expect tab.is_visible("With the schedule")
}

// It's too large for more than ten steps at once. Site 1 has 2,300 people, and Site 23 has 100.
fn open_province() -> BrowserTab {
  relays = List.filled_by(76, at => tower("Relay {at}", fed_by: [1]))
  damaged = List.filled_by(23, at => {
    tower("Site {at + 1}", stage: :assessed, fed_by: [1], serves: [at + 1], repair_hours: 2)
  })

  people = List.filled_by(23, at => (23 - at) * 100)
  board = board_of([tower("Hub", is_gateway: true)] + relays + damaged, people)
  open_schedule(with_teams(board, crews: ["Agila"]))
}

fn has_all_23(tab: BrowserTab) -> Bool { tab.count(css(".slot")) == 23 and adds(tab, "864,800") }

test "the schedule is the same however many steps show, and while the ranking catches up too" {
  set_time_limit(120s)
  tab = open_province()
  wait(1s)
  expect tab.count(css(".step")) == 10 and has_all_23(tab)
  for _ in 0..2 {
    tab.click("Rank more")
    wait(1s)
  }

  expect tab.count(css(".step")) == 23 and has_all_23(tab)

  tab.click("Send Agila now")
  expect tab.texts(css(".pending")) == List.filled(12, "Catching up…")
  expect tab.has_text(css(".progress"), "Catching up") and has_all_23(tab)
  wait(1s)
  expect tab.count(css(".step")) == 22 and tab.count(css(".pending")) == 0
  expect not says_it_is_behind(tab) and has_all_23(tab)
  expect lane(tab, 1)[44..] == ["Repair Site 23", "Mar 3, 5:00 AM to 7:00 AM"]
}
