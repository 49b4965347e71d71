import ./samples { board_of, generator, noon, random_board, tower }

test "a generator takes with it the sites that have no other path" {
  board = board_of(
    [
      tower("Town", is_gateway: true),
      tower("Relay", fed_by: [1], serves: [1], power: generator(150)),
      tower("Behind", fed_by: [2], serves: [2, 3], power: generator(600)),
      tower("Two ways", fed_by: [1, 2], serves: [3], power: generator(900)),
    ],
    [1, 20, 300],
  )
  expect outages(Outlook(board, noon + 10m)) == [
    Outage { at: noon + 150m, out_of_fuel: [SiteId(2)], cut_off: [SiteId(3)], people: 21 },
    Outage { at: noon + 900m, out_of_fuel: [SiteId(4)], cut_off: [], people: 300 },
  ]
}

test "tanks that run dry together are one outage" {
  twins = ["A", "B"].map(name => tower(name, serves: [1], power: generator(60), is_gateway: true))
  expect outages(Outlook(board_of(twins, [50]), noon))
    == [Outage { at: noon + 1h, out_of_fuel: [SiteId(1), SiteId(2)], cut_off: [], people: 50 }]
}

test "each site is live until its outage, and those with none stay live" (seed: u64) {
  board = random_board(seed)
  forecast = outages(Outlook(board, noon))
  for site in Outlook(board, noon).live_sites() {
    if forecast.first_where(it => (it.out_of_fuel + it.cut_off).has(site.id)) is some(outage) {
      expect Outlook(board, outage.at - 1s).live_hours(site.id).has(0)
      expect not Outlook(board, outage.at).live_hours(site.id).has(0)
    } else {
      expect Outlook(board, noon + 10_000h).live_hours(site.id).has(0)
    }
  }
}

test "fuel that was read ahead of the clock lasts no longer than what was in the tank" {
  board = board_of([tower("Hub", serves: [1], power: generator(60), is_gateway: true)], [50])
  present = Outlook(board, noon - 10h)
  expect outages(present).map(outage => outage.at) == [noon - 9h]
  expect present.person_hours() == 50
}

test "the outages agree with the hours that the ranking counts, by any clock" (
  seed: u64,
  seconds: i16,
) {
  present = Outlook(random_board(seed), noon + 1s * Int(seconds))
  forecast = outages(present)
  for hour in 0..48 {
    past = forecast.filter(outage => outage.at <= present.now() + 1h * hour)
    expect present.people_at(hour) == present.people_at(0) - past.sum(outage => outage.people)
  }
}
