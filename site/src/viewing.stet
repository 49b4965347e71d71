// What the dispatcher is looking at. None of this is saved, or changes the board.

pub table Tab | label: Str {
  network     | "Network"
  cards       | "Site cards"
}

pub var tab = Tab.network

pub fn show_tab(chosen: Tab) { @tab = chosen }
