import ./bookings { counted_on }
import ./jobs { open_jobs }
import ./samples { noon, random_board, slowed_board, with_random_teams }

type Pick = left | started | tried

test "the quick sum is the proved one, whatever has been started" (seed: u64, picks: [Pick; 32]) {
  board = slowed_board(seed, each(1, 9))
  var started = List<Job>(), tried = List<Job>()
  for at, open in open_jobs(board, noon) {
    match picks[at % 32] {
      :left => continue
      :started => started.push(open.job)
      :tried => tried.push(open.job)
    }
  }

  outlook = Outlook(board, noon).with_jobs(started)
  expect Gains(outlook).from(tried) == outlook.gain_from(tried)
}

test "the quick sums are the proved ones when teams are out" (seed: u64, picks: [Pick; 32]) {
  board = with_random_teams(random_board(seed), seed)
  jobs = open_jobs(board, noon).map(open => open.job)
  (started, tried) = (picked(jobs, picks, :started), picked(jobs, picks, :tried))
  (present, sent) = (Outlook(board, noon), counted_on(board, noon))
  outlook = present.with_only(sent).with_jobs(started)
  expect Gains(outlook).from(tried) == outlook.gain_from(tried)
  expect Gains(present).from_all(outlook.agenda) == outlook.person_hours() - present.person_hours()
}

fn picked(jobs: [Job], picks: [Pick], wanted: Pick) -> List<Job> {
  List.filled_by(jobs.size, at => at).filter(at => picks[at % 32] == wanted).map(at => jobs[at])
}
