import test_tabs { open_tab }

test "the report says what the page does" with test_tabs {
  tab = open_tab("/")
  tab.click("More")
  tab.click("Copy a situation report")
  report = tab.copied() else ""
  for line in [
    "37,400 of 71,300 people have signal.",
    "5 of 16 sites are live.",
    "In 4 h, 7,500 people: Fuel runs out at Bato Ridge, which cuts off Baras.",
    "Repair Codon",
    "1. Refuel Bato Ridge. Keeps 11,000 people connected.",
    "7. Repair Bagamanoc + Refuel Bagamanoc (once reachable). Restores 3,000 people.",
    "Caramoran: Waiting for the link from Codon.",
  ] {
    expect report.lines().has(line)
  }
}
