import json
import ./samples { board_of, noon, tower, with_sent, with_teams, with_update }
import ./sites { SiteId }

fn sent_for(hours: Int) -> Board {
  hill = tower("Hill", stage: :assessed, repair_hours: hours)
  with_sent(with_teams(board_of([hill]), crews: ["Agila"]), 1, :repair(SiteId(1)))
}

test "sent work counts down, and from its due time is expected in an hour" {
  found = [-10h, 0h, 3h, 239m, 4h, 1000h].flat_map(later => sent_work(sent_for(4), noon + later))
  expect found.map(sent => sent.expected_in()) == [240, 240, 60, 1, 60, 60]
  expect found.map(sent => sent.is_overdue()) == [false, false, false, false, true, true]
}

test "the ranking gives sent work that outlasts the 48 hours the last one" {
  expect counted_on(sent_for(60), noon).map(booking => booking.ends) == [47 * 60]
  expect counted_on(sent_for(60), noon + 14h).map(booking => booking.ends) == [46 * 60]
}

test "an updated time counts down from the update, whatever the job's hours" {
  board = with_update(sent_for(each(1, 4, 999)), 1, 90m, at: noon + 3h)
  found = [-10h, 2h, 3h, 269m, 270m].flat_map(later => sent_work(board, noon + later))
  expect found.map(sent => sent.due_in) == [90, 90, 90, 1, 0]
  expect found[4].expected_in() == 60 and found[4].sent_at == noon
}

test "an update counts down even if the sending is ahead of the clock" {
  board = with_update(sent_for(4), 1, 90m, at: noon - 10h)
  expect sent_work(board, noon - 9h).map(sent => sent.due_in) == [30]
}

test "work that was sent before times could be updated is due as it was, and takes an update" {
  board = json.decode<Board>(
    `{"sites":[{"id":1,"name":"Hill","stage":"assigned","repair_hours":4}],"teams":[{"id":2,"name":"Agila","kind":"crew","errand":{"job":{"repair":1},"sent_at":"2027-01-15T12:00:00.000Z"}}],"next_id":3}`
  )
  expect sent_work(board, noon + 1h).map(sent => sent.due_in) == [180]
  expect sent_work(with_update(board, 1, 5h), noon + 1h).map(sent => sent.due_in) == [240]
}
