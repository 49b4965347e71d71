import ./samples { generator, noon, tower }

test "a repaired site burns its fuel, down to the last minute" {
  site = tower("Hill", power: generator(90))
  expect site.fuel_left(noon + 89m) == 1 and site.has_power(noon + 89m)
  expect site.fuel_left(noon + 90m) == 0 and not site.has_power(noon + 90m)
  expect site.fuel_left(noon + 1_000_000h) == 0
  expect site.fuel_left(noon - 5h) == 90
}

test "a generator runs only while its site is repaired" {
  damaged = tower("Hill", stage: :assessed, power: generator(300))
  repaired = damaged.at_stage(:repaired, noon + 10h)
  expect repaired.fuel_left(noon + 11h) == 240
  expect repaired.at_stage(:assessed, noon + 12h).fuel_left(noon + 30h) == 180
}

test "refueling fills the tank" {
  site = tower("Hill", power: generator(0, tank_hours: 10)).refueled(noon + 3h)
  expect site.fuel_left(noon + 4h) == 540
}

test "mending one link leaves another cut" {
  site = tower("Hill", cut_from: [1, 2]).with_link_mended(SiteId(2))
  expect site.links.map(link => link.is_cut) == [true, false]
}
