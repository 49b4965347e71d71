// When two names are the same one. A village that was entered twice would be counted twice, so
// "Santo Niño" and "santo nino" are one name.
import text_search
import unicode

// A name without its case, its accents, its spaces or anything else that's invisible.
pub fn name_key(name: Str) -> Text {
  var key = ""
  for char in text_search.fold(name).chars {
    if not char.is_space() and not unicode.is_default_ignorable(char) { key.push_char(char) }
  }

  key
}

test name_key {
  " SANTO  NIÑO "             => "santonino"
  "Santo\u{a0}Niño"           => "santonino"
  "Santo\tNin\u{303}o"        => "santonino"
  "\u{feff}Santo\u{200b}Niño" => "santonino"
  "\u{3000}\u{200b}"          => ""
  "Poblacion 2"               => "poblacion2"
}
