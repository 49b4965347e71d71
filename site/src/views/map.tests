import json
import test_tabs { BrowserTab, css, open_tab, wait }
import ../rules/board { Board }
import ../rules/samples { board_of, tower }
import ../state { Saved }
import ./pages { open_board }

with test_tabs

test "the map marks each site with its condition" {
  tab = open_tab("/")
  expect tab.texts(css(".tower[data-condition=live] .name"))
    == ["Virac Hub", "San Andres", "San Miguel", "Bato Ridge", "Baras"]
  expect tab.texts(css(".tower[data-condition=cut_off] .name"))
    == ["Caramoran", "Panganiban", "Gigmoto"]
  expect tab.texts(css(".tower[data-condition=no_fuel] .name")) == ["Igang"]
  expect tab.texts(css(".is-fading .caption"))
    == ["Dark within 17 h", "Dark within 4 h", "Dark within 4 h"]
}

test "a link joins its two sites, and is lit only if it carries signal" {
  tab = open_board(board_of([
    tower("Hub", is_gateway: true),
    tower("Near", cut_from: [1]),
    tower("Far", fed_by: [2]),
  ]))
  expect tab.count(css(".wire")) == 3
  expect tab.attribute(css(".is-lit .pulse"), "d") == "M30 32 C130 32 40 32 140 32"
  expect tab.attribute(css(".is-cut path:first-child"), "d") == "M140 32 C240 32 208 32 308 32"
}

// Whether the name is in the map's frame, and large enough to read.
fn is_readable(tab: BrowserTab, name: Str) -> Bool {
  (frame, text) = (tab.bounding_box(css(".map")), tab.bounding_box(css(".name", text: name)))
  13.0 <= text.height <= 22.0
    and frame.x <= text.x <= frame.x + frame.width - text.width
    and frame.y <= text.y <= frame.y + frame.height - text.height
}

test "on a phone, the map opens at the main network with names that can be read" {
  set_time_limit(120s)
  (width, height) = each((360, 740), (844, 390))
  tab = open_tab("/")
  tab.resize(width, height)
  tab.reload()
  expect is_readable(tab, "Virac Hub") and is_readable(tab, "San Miguel")

  // A board that takes its place may be very tall, or very wide.
  for is_chain in [false, true] {
    fed = List.filled_by(199, at => tower("Site {at}", fed_by: [if is_chain { at + 1 } else { 1 }]))
    board = board_of([tower("Hub", is_gateway: true)] + fed)
    tab.store(:unsent, "board", json.encode(Saved { board }))
    expect is_readable(tab, "Hub")
  }
}

fn hub_and(count: Int) -> Board {
  fed = List.filled_by(count, at => tower("Site {at + 1}", stage: :assessed, fed_by: [1]))
  board_of([tower("Hub", is_gateway: true)] + fed)
}

// Where each name is in the map's frame, and how tall, in whole pixels.
fn looks(tab: BrowserTab) -> List<(F64, F64, F64)> {
  wait(1s)
  frame = tab.bounding_box(css(".map"))
  tab.bounding_boxes(css(".name"))
    .map(name => ((name.x - frame.x).round(), (name.y - frame.y).round(), name.height.round()))
}

fn open_at(board: Board, size: (Int, Int)) -> BrowserTab {
  tab = open_board(board)
  tab.resize(size.0, size.1)
  tab.reload()
  tab
}

test "when the window narrows the map is as it is on a phone, and when it widens as it was" {
  set_time_limit(120s)
  tab = open_at(hub_and(3), (1280, 800))
  at_first = looks(tab)
  tab.resize(390, 800)
  narrowed = looks(tab)
  expect is_readable(tab, "Hub")
  tab.resize(1280, 800)
  expect looks(tab) == at_first
  expect looks(open_at(hub_and(3), (390, 800))) == narrowed
}

// These cross each of the style sheets' limits, both ways, and turn a phone on its side.
const sizes: List<(Int, Int)> = [
  (360, 740), (844, 390), (599, 900), (600, 900), (1280, 499), (1280, 800), (390, 800), (900, 700),
]

test "whatever sizes the window has had, a map that wasn't touched is as it would load" {
  set_time_limit(5m)
  board = hub_and(each(3, 20))
  (tab, reloaded) = (open_at(board, (900, 700)), open_board(board))
  for (width, height) in sizes {
    tab.resize(width, height)
    reloaded.resize(width, height)
    reloaded.reload()
    expect looks(tab) == looks(reloaded)
  }
}

test "a map that has been zoomed or moved isn't put back when the window changes" {
  set_time_limit(120s)
  (width, key) = each((1280, "+"), (390, "+"), (390, "right"))
  tab = open_at(hub_and(3), (width, 800))
  untouched = looks(tab)
  tab.press_in("Network map", key)
  chosen = looks(tab)
  expect chosen != untouched
  tab.resize(if width == 390 { 1280 } else { 390 }, 800)
  wait(1s)
  tab.resize(width, 800)
  expect looks(tab) == chosen
}
