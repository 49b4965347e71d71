// How the Schedule tab and the report put the schedule into words.
import locale
import ./rules/bookings { Sent }
import ./rules/jobs { Job }
import ./rules/lanes { Slot }
import ./rules/schedule { as_bookings }
import ./rules/teams { kind_for }
import ./scheduling
import ./state
import ./words

pub fn worth() -> Text {
  total = "Adds {scheduling.person_hours.with_commas()} person-hours to doing nothing."
  by_hand = scheduling.current.by_hand()
  if by_hand.is_empty() { return total }
  share =
    state.present.with_only(as_bookings(by_hand)).person_hours() - state.present.person_hours()
  "{total} The repairs with no team would give {share.with_commas()} of those by themselves."
}

// As in "1:00 PM to 4:00 PM, tank dry for 2 h". Work that's `sent` runs from when it was.
pub fn times(slot: Slot, sent: Sent?) -> Text {
  start = sent?.sent_at else (state.now + 1m * slot.start)
  var text = "{clock(start, state.now)} to {clock(state.now + 1m * slot.end, start)}"
  if sent is some(out) { text.add(", sent and {words.due(out)}") }
  dry = scheduling.current.dry_spell(slot)
  if dry > 0 { text.add(", tank dry for {words.span(1m * dry)}") }
  text
}

// The date is given unless it's the same as that of the time that the reader has in mind.
fn clock(moment: Moment, in_mind: Moment) -> Text {
  if locale.local_date(moment) == locale.local_date(in_mind) { return locale.moment_time(moment) }
  locale.date_time(moment, date_style: :month_and_day)
}

pub fn why_unfit(job: Job) -> Text {
  has_team = state.board.teams.any(team => team.kind == kind_for(job))
  match (kind_for(job), has_team) {
    (:crew, false) => "There's no crew."
    (:crew, true) => "No crew is free before hour 48."
    (:truck, false) => "There's no fuel truck."
    (:truck, true) => "A trip that it needs can't arrive before hour 48."
  }
}
