import json
import test_tabs { BrowserTab, css, open_tab }
import ../rules/samples { board_of, tower }
import ../state { Saved }
import ./pages { open_board }

with test_tabs

test "the map marks each site with its condition" {
  tab = open_tab("/")
  expect tab.texts(css(".tower[data-condition=live] .name"))
    == ["Virac Hub", "San Andres", "San Miguel", "Bato Ridge", "Baras"]
  expect tab.texts(css(".tower[data-condition=cut_off] .name"))
    == ["Caramoran", "Panganiban", "Gigmoto"]
  expect tab.texts(css(".tower[data-condition=no_fuel] .name")) == ["Igang"]
  expect tab.texts(css(".is-fading .caption"))
    == ["Dark within 17 h", "Dark within 4 h", "Dark within 4 h"]
}

test "a link joins its two sites, and is lit only if it carries signal" {
  tab = open_board(board_of([
    tower("Hub", is_gateway: true),
    tower("Near", cut_from: [1]),
    tower("Far", fed_by: [2]),
  ]))
  expect tab.count(css(".wire")) == 3
  expect tab.attribute(css(".is-lit .pulse"), "d") == "M30 32 C130 32 40 32 140 32"
  expect tab.attribute(css(".is-cut path:first-child"), "d") == "M140 32 C240 32 208 32 308 32"
}

// Whether the name is in the map's frame, and large enough to read.
fn is_readable(tab: BrowserTab, name: Str) -> Bool {
  (frame, text) = (tab.bounding_box(css(".map")), tab.bounding_box(css(".name", text: name)))
  13.0 <= text.height <= 22.0
    and frame.x <= text.x <= frame.x + frame.width - text.width
    and frame.y <= text.y <= frame.y + frame.height - text.height
}

test "on a phone, the map opens at the main network with names that can be read" {
  set_time_limit(120s)
  (width, height) = each((360, 740), (844, 390))
  tab = open_tab("/")
  tab.resize(width, height)
  tab.reload()
  expect is_readable(tab, "Virac Hub") and is_readable(tab, "San Miguel")

  // A board that takes its place may be very tall, or very wide.
  for is_chain in [false, true] {
    fed = List.filled_by(199, at => tower("Site {at}", fed_by: [if is_chain { at + 1 } else { 1 }]))
    board = board_of([tower("Hub", is_gateway: true)] + fed)
    tab.store(:unsent, "board", json.encode(Saved { board }))
    expect is_readable(tab, "Hub")
  }
}
