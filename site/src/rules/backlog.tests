import ./plan { make_plan }
import ./samples { noon, random_board, with_random_teams }

test "the backlog is the rest of the ranking, wherever that was cut short" (seed: u64) {
  present = Outlook(with_random_teams(random_board(seed, size: 10), seed), noon)
  expect all_ready_jobs(present, make_plan(present, each(0, 2, 99)))
    == make_plan(present, 99).ready_jobs()
}
