import test_tabs { css, open_tab }
import ../rules/samples { board_of, tower }
import ./pages { open_board }

with test_tabs

test "the map marks each site with its condition" {
  tab = open_tab("/")
  expect tab.texts(css(".tower[data-condition=live] .name"))
    == ["Virac Hub", "San Andres", "San Miguel", "Bato Ridge", "Baras"]
  expect tab.texts(css(".tower[data-condition=cut_off] .name"))
    == ["Caramoran", "Panganiban", "Gigmoto"]
  expect tab.texts(css(".tower[data-condition=no_fuel] .name")) == ["Igang"]
  expect tab.texts(css(".is-fading .caption"))
    == ["Dark within 17 h", "Dark within 4 h", "Dark within 4 h"]
}

test "a link joins its two sites, and is lit only if it carries signal" {
  tab = open_board(board_of([
    tower("Hub", is_gateway: true),
    tower("Near", cut_from: [1]),
    tower("Far", fed_by: [2]),
  ]))
  expect tab.count(css(".wire")) == 3
  expect tab.attribute(css(".is-lit .pulse"), "d") == "M30 32 C130 32 40 32 140 32"
  expect tab.attribute(css(".is-cut path:first-child"), "d") == "M140 32 C240 32 208 32 308 32"
}
