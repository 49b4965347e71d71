// The schedule for the board as it stands. Only the order of the later steps waits for the
// background. Placing them is quick, and is redone at each change, so the schedule never shows
// times that are out of date.
import ./background
import ./planning
import ./rules/bookings { Sent }
import ./rules/lanes { Lane, Slot }
import ./rules/ranker { Ranker }
import ./rules/schedule { Schedule }
import ./state

// This has been through every ready step, though perhaps of an earlier board or minute.
var finished: Ranker? = none

pub live has_teams = not state.board.teams.is_empty()

live has_backlog =
  @has_teams and planning.first.has_more() and planning.first.steps.all(step => not step.is_blocked)

pub live is_catching_up =
  @has_backlog and not (@finished is some(last) and last.is_for(state.present))

live order = if @has_backlog and @finished is some(last) {
  planning.first.ranker.ready_jobs + last.ready_jobs
} else {
  planning.first.ranker.ready_jobs
}

pub live current = Schedule(state.present, @order)
pub live outlook = @current.outlook(state.present)
pub live person_hours = @outlook.person_hours() - state.present.person_hours()

task rank_backlog {
  run while @is_catching_up
  restart on state.present

  begun = copy planning.first.ranker
  @finished = await background.carry_on(begun, (edit ranker) => ranker.rank_next_ready())
}

pub fn sent_in(lane: Lane, slot: Slot) -> Sent? {
  if slot.is_sent { state.sending_of(lane.team.id) } else { none }
}
