// The schedule for the board as it stands. Ranking a whole province takes seconds, so the steps
// behind "Rank more" are ranked in a worker. Only their order waits for that: placing them is
// quick, and is redone at each change, so the schedule never shows times that are out of date.
import worker
import ./planning
import ./rules/backlog { Backlog, all_ready_jobs }
import ./rules/board { Board }
import ./rules/bookings { Sent }
import ./rules/jobs { Job }
import ./rules/lanes { Lane, Slot }
import ./rules/outlook { Outlook }
import ./rules/plan { Plan }
import ./rules/schedule { Schedule }
import ./state

// Every ready job, as it was ranked for one board at one time.
data Ranked { board: Board, now: Moment, jobs: List<Job> }

var ranked: Ranked? = none

pub live has_teams = not state.board.teams.is_empty()

live has_backlog =
  @has_teams and planning.first.has_more and planning.first.steps.all(step => not step.is_blocked)

pub live is_catching_up = @has_backlog
  and not (@ranked is some(last) and last.now == state.now and last.board == state.board)

live order = if @has_backlog and @ranked is some(last) {
  planning.first.ready_jobs() + last.jobs
} else {
  planning.first.ready_jobs()
}

pub live current = Schedule(state.present, @order)
pub live outlook = @current.outlook(state.present)
pub live person_hours = @outlook.person_hours() - state.present.person_hours()

task rank_backlog {
  run while @is_catching_up
  restart on state.board, state.now

  (board, now, plan) = (copy state.board, state.now, copy planning.first)
  jobs = await worker.run(() => all_ready_jobs(Outlook(board, now), plan))
    else await rank_between_events(Outlook(board, now), plan)
  @ranked = Ranked { board, now, jobs }
}

// A worker's script can't be loaded once the network is down, which is likely after a storm.
fn rank_between_events(present: Outlook, plan: Plan) -> List<Job> {
  var backlog = Backlog(present, plan)
  while backlog.rank_next() { await sleep(10ms) }
  backlog.jobs
}

pub fn sent_in(lane: Lane, slot: Slot) -> Sent? {
  if not slot.is_sent { return none }
  state.sent.first_where(sent => sent.team.id == lane.team.id)
}
