// Ranking a whole province takes seconds, so only its first steps are ranked at once, and this
// carries on from there without holding the page.
//
// The list and the schedule each have a task that calls it, so that they run side by side and
// neither waits for the other. They differ only as speed needs:
// - The list (planning.stet) needs each step's figures, which are slow. So it ranks only the steps
//   that have been asked for, and shows each ten as they come.
// - The schedule (scheduling.stet) needs every ready step, but only their order. So it skips the
//   figures, and takes them all in one answer, since each answer has every job placed again.
import worker

pub const catching_up = "Catching up: the later steps are still being ranked."

// Calls `rank_next` on a copy of the ranking until that returns false.
pub fn carry_on<T: Owned + Copy>(ranking: T, rank_next: pure fn(edit T) -> Bool uses nothing) -> T {
  await worker.run(() => rank_at_once(ranking, rank_next))
    else await rank_between_events(ranking, rank_next)
}

fn rank_at_once<T>(take ranking: T, rank_next: pure fn(edit T) -> Bool uses nothing) -> T {
  while rank_next(edit ranking) {}
  ranking
}

// A worker's script can't be loaded once the network is down, which is likely after a storm.
fn rank_between_events<T>(take ranking: T, rank_next: pure fn(edit T) -> Bool uses nothing) -> T {
  loop {
    await sleep(10ms)
    if not rank_next(edit ranking) { return ranking }
  }
}
