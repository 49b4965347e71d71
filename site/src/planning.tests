import test_tabs { BrowserTab, css, wait }
import ./background { catching_up }
import ./rules/samples { board_of, tower }
import ./views/pages { copied_lines, open_board }

with test_tabs

// A board that's too large for more than ten steps at once. Of its 23 repairs, Site 1's is the
// best, for 2,300 people, and Site 23's reaches 100. Spare's would reach nobody.
fn open_province() -> BrowserTab {
  damaged = List.filled_by(23, at => {
    tower("Site {at + 1}", stage: :assessed, fed_by: [1], serves: [at + 1])
  })

  others = List.filled_by(75, at => tower("Relay {at}", fed_by: [1]))
    + [tower("Spare", stage: :assessed, fed_by: [1])]
  people = List.filled_by(23, at => (23 - at) * 100)
  open_board(board_of([tower("Hub", is_gateway: true)] + damaged + others, people))
}

fn open_in_full() -> BrowserTab {
  tab = open_province()
  for _ in 0..2 {
    tab.click("Rank more")
    wait(1s)
  }

  tab
}

fn worths(tab: BrowserTab) -> List<Text> { tab.texts(css(".step footer span")) }

// Each repair takes 4 hours, and so gives 44.
fn worths_of(sites: [Int]) -> List<Text> {
  sites.map(number => "{((24 - number) * 100 * 44).with_commas()} person-hours")
}

fn sites_up_to(last: Int) -> List<Int> { List.filled_by(last, at => at + 1) }

test "a large board's later steps follow in the background, however quickly they're asked for" {
  set_time_limit(120s)
  tab = open_province()
  expect not tab.is_visible(catching_up)
  tab.click("Rank more")
  expect tab.is_visible(catching_up) and worths(tab) == worths_of(sites_up_to(10))
  tab.click("Rank more")
  wait(1s)
  expect not tab.is_visible(catching_up) and worths(tab) == worths_of(sites_up_to(23))
  expect not tab.is_visible("Rank more") and tab.count(css(".left-out")) == 1
}

test "while the later steps catch up they keep their jobs, and show no figure" {
  set_time_limit(120s)
  tab = open_in_full()
  tab.click("Assign crew: Site 15")
  left = sites_up_to(23).filter(number => number != 15)
  expect tab.texts(css(".step .job strong")) == left.map(number => "Repair Site {number}")
  expect worths(tab) == worths_of(left[..10]) and tab.count(css(".left-out")) == 0
  for figure in [css(".step .rank"), css(".step h3"), css(".step small"), css(".step .icon")] {
    expect tab.texts(figure).size == 10
  }

  expect tab.texts(css(".pending")) == List.filled(12, "Catching up…")
  expect tab.is_visible(catching_up) and tab.is_visible("With steps 1–10 (catching up)")
  expect copied_lines(tab).last() == catching_up

  wait(1s)
  expect worths(tab) == worths_of(left) and tab.count(css(".pending")) == 0
  expect tab.is_visible("With steps 1–22") and not copied_lines(tab).has(catching_up)
}

test "a change that comes while they catch up starts them again" {
  set_time_limit(120s)
  tab = open_in_full()
  tab.click("Assign crew: Site 15")
  wait(15ms)
  expect worths(tab).size == 20
  tab.click("Assign crew: Site 23")
  expect worths(tab).size == 10
  tab.click("Undo")
  tab.click("Undo")
  wait(1s)
  expect worths(tab) == worths_of(sites_up_to(23))
}

test "a preview of a later step comes back after a minute has passed" {
  set_time_limit(120s)
  tab = open_in_full()
  tab.click("Preview step 22")
  expect test_tabs.becomes_true(1m, () => tab.is_visible(catching_up))
  expect tab.texts(css(".future.with-plan")) == ["With steps 1–10 (catching up) 18,500"]
  wait(1s)
  expect tab.texts(css(".future.with-plan")) == ["With steps 1–22 27,500"]
}
