import ./plan { make_plan }
import ./samples { noon, random_board, with_random_teams }

test "the ready jobs are the ranking's with each step's fuel last, wherever it was cut short" (
  seed: u64,
) {
  present = Outlook(with_random_teams(random_board(seed, size: 10), seed), noon)
  var ranker = copy make_plan(present, each(0, 2, 99)).ranker
  while ranker.rank_next_ready() {}

  ready = make_plan(present, 99).steps.filter(step => not step.is_blocked)
  expect ranker.ready_jobs
    == ready.flat_map(step => step.jobs().sorted_by(job => job is :refuel(_)))
}
