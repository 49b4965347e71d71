// The schedule for the board as it stands.
import ./rules/bookings { Sent }
import ./rules/lanes { Lane, Slot }
import ./rules/schedule { Schedule }
import ./state

pub live has_teams = not state.board.teams.is_empty()
pub live current = Schedule(state.present, state.ranking.ready_jobs())
pub live outlook = @current.outlook(state.present)
pub live person_hours = @outlook.person_hours() - state.present.person_hours()

pub fn sent_in(lane: Lane, slot: Slot) -> Sent? {
  if not slot.is_sent { return none }
  state.sent.first_where(sent => sent.team.id == lane.team.id)
}
