import ./jobs { open_jobs }
import ./samples { noon, random_board, slowed, with_each_site }

type Pick = left | started | tried

test "the quick sum is the proved one, whatever has been started" (seed: u64, picks: [Pick; 32]) {
  slowness = each(1, 9)
  board = with_each_site(random_board(seed), site => slowed(site, slowness))
  var started = List<Job>(), tried = List<Job>()
  for at, open in open_jobs(board, noon) {
    match picks[at % 32] {
      :left => continue
      :started => started.push(open.job)
      :tried => tried.push(open.job)
    }
  }

  outlook = Outlook(board, noon).with_jobs(started)
  expect Gains(outlook).from(tried) == outlook.gain_from(tried)
}
