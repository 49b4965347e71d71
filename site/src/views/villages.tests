import test_tabs { BrowserTab, css, open_tab, role, wait }
import ./pages { figures }

with test_tabs

fn open_villages() -> BrowserTab {
  tab = open_tab("/")
  tab.click("Villages")
  tab
}

test "each village is listed with its signal and its sites" {
  rows = open_villages().texts(css("tbody tr"))
  expect rows.size == 21
  expect rows.has("Mayngaway 2,600 Has signal San Andres (live) Codon (down)")
  expect rows.has("Tubli 2,900 No signal Caramoran (cut off) Pandan (down)")
}

test "a change to a village under two live sites counts once" {
  tab = open_villages()
  tab.click("Edit Cabugao")
  tab.type("People who live there", "4,500")
  tab.click("Save village")
  expect figures(tab)[0] == "38,400"
  tab.click("Edit Cabugao")
  tab.click("Remove village")
  expect figures(tab)[0] == "33,900"
  tab.click("Undo")
  expect figures(tab)[0] == "38,400"
}

test "a village needs a new name and a real population" {
  tab = open_villages()
  tab.click("Add village")
  tab.type("Village name", "cabugao")
  tab.type("People who live there", "700")
  tab.click("Save village")
  expect tab.has_text(role(:dialog), "Another village already has that name.")
  tab.type("Village name", "Agban")
  tab.type("People who live there", "-5")
  tab.click("Save village")
  expect tab.is_visible("Add a village")
  tab.type("People who live there", "700")
  tab.click("Save village")
  expect tab.texts(css("tbody tr"))[0] == "Agban 700 No signal No site"
}

test "renaming a village keeps the population that another tab has just corrected" {
  set_time_limit(120s)
  (first, second) = (open_villages(), open_villages())
  first.click("Edit Cabugao")
  second.click("Edit Cabugao")
  second.type("People who live there", "4500")
  second.click("Save village")
  wait(1s)
  first.type("Village name", "Cabugao Norte")
  first.click("Save village")
  expect figures(first)[0] == "38,400" and first.is_visible("Cabugao Norte")
}
