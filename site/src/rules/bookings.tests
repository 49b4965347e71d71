import ./samples { board_of, noon, tower, with_sent, with_teams }
import ./sites { SiteId }

fn sent_for(hours: Int) -> Board {
  hill = tower("Hill", stage: :assessed, repair_hours: hours)
  with_sent(with_teams(board_of([hill]), crews: ["Agila"]), 1, :repair(SiteId(1)))
}

test "sent work counts down, and from its due time is expected in an hour" {
  found = [-10h, 0h, 3h, 239m, 4h, 1000h].flat_map(later => sent_work(sent_for(4), noon + later))
  expect found.map(sent => sent.expected_in()) == [240, 240, 60, 1, 60, 60]
  expect found.map(sent => sent.is_overdue()) == [false, false, false, false, true, true]
}

test "the ranking gives sent work that outlasts the 48 hours the last one" {
  expect counted_on(sent_for(60), noon).map(booking => booking.ends) == [47 * 60]
  expect counted_on(sent_for(60), noon + 14h).map(booking => booking.ends) == [46 * 60]
}
