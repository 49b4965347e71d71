import ./samples { generator, noon, tower }

test "saving a form that was left open neither adds fuel nor loses any" (minutes: u8, delay: u8) {
  site = tower("Hill", power: generator(minutes))
  (form, later) = (SiteForm(site, noon), noon + 1m * Int(delay))
  expect form.applied_to(site, form, later).fuel_left(later) == max(0, Int(minutes) - Int(delay))
}

test "a form keeps what was done to its site meanwhile" {
  site = tower("Hill", stage: :assigned, power: generator(0, tank_hours: 10))
  opened = SiteForm(site, noon)
  typed = SiteForm { ..opened, site: Site { ..site, notes: "Muddy " } }
  saved = typed.applied_to(site.refueled(noon).at_stage(:repaired, noon), opened, noon + 1h)
  expect saved.notes == "Muddy" and saved.stage == :repaired and saved.fuel_left(noon + 1h) == 540
}

test "fuel has to fit in the tank" {
  site = tower("Hill", power: generator(60, tank_hours: 10))
  opened = SiteForm(site, noon)
  typed = SiteForm { ..opened, fuel_hours: FuelHours.read(each("", "-1", "10.01")) }
  expect typed.applied_to(site, opened, noon) fails BadFuel { tank_hours: 10 }
}

test "a new tank size or trip is saved with the fuel that's left" {
  site = tower("Hill", power: generator(600, tank_hours: 10))
  opened = SiteForm(site, noon + 4h)
  (tank_hours, minutes, read_at) = each((12, 600, noon), (8, 360, noon + 4h))
  typed = SiteForm { ..opened, tank_hours, trip_hours: 5 }
  expect typed.applied_to(site, opened, noon + 4h).power
    == generator(minutes, tank_hours: tank_hours, trip_hours: 5, read_at: read_at)
}
