// The board as plain text, for a message or for reading over the radio.
import locale
import widgets/toasts
import ./background
import ./planning
import ./rules/bookings { Sent }
import ./rules/lanes { Slot }
import ./rules/steps { Step }
import ./rules/teams { assigned_by_hand }
import ./schedule_words
import ./scheduling
import ./state
import ./words

pub action copy_report() {
  skip if running

  if await Clipboard.write(report()) {
    toasts.show("The situation report is copied.", kind: :success)
  } else {
    toasts.show("This browser wouldn't copy the report.", kind: :error)
  }
}

fn report() -> Text {
  board = state.board
  var steps = List<Text>()
  for at, step in planning.current.steps { steps.push("{at + 1}. {describe(step)}") }
  if planning.is_catching_up {
    steps.push(background.catching_up)
  } else if planning.current.has_more() {
    steps.push("More steps follow on the board.")
  }

  [
    section("TOWER RESTORATION, {locale.date_time(state.now)}", [
      "{state.present.people_at(0).with_commas()} of {words.people(board.population())} have signal.",
      "{state.present.live_sites().size} of {board.sites.size} sites are live.",
    ]),
    section("GOING DARK", state.outages.map(outage => {
      "In {words.span(outage.at - state.now)}, {words.people(outage.people)}: {words.outage(board, outage)}"
    })),
    section("UNDER WAY", under_way()),
    section("DO NEXT", steps),
    section("SCHEDULE", schedule_lines()),
    section("DOESN'T FIT", unfit_lines()),
    section(
      "REPAIRED BUT DARK",
      state.waiting.map(entry => "{entry.site.name}: {words.needs(board, entry)}."),
    ),
  ]
    .filter(text => not text.is_empty())
    .join("\n\n")
}

fn under_way() -> List<Text> {
  board = state.board
  state.sent.map(sent => "{words.job(board, sent.job)}: {sent.team.name}, {words.due(sent)}.")
    + assigned_by_hand(board.teams, board.sites).map(site => words.job(board, :repair(site.id)))
}

fn schedule_lines() -> List<Text> {
  if not scheduling.has_teams { return [] }
  var lines: List<Text> = [schedule_words.worth()]
  if scheduling.is_catching_up { lines.push(background.catching_up) }
  for lane in scheduling.current.lanes {
    if lane.slots.is_empty() {
      lines.push("{lane.team.name}: free, with nothing scheduled.")
    }

    for slot in lane.slots {
      lines.push(slot_line(lane.team.name, slot, scheduling.sent_in(lane, slot)))
    }
  }

  lines + scheduling.current.by_hand().map(slot => slot_line("No team", slot, none))
}

fn slot_line(who: Str, slot: Slot, sent: Sent?) -> Text {
  "{who}: {words.job(state.board, slot.job)}, {schedule_words.times(slot, sent)}."
}

fn unfit_lines() -> List<Text> {
  if not scheduling.has_teams { return [] }
  scheduling.current.unfit.map(
    job => "{words.job(state.board, job)}. {schedule_words.why_unfit(job)}"
  )
}

fn describe(step: Step) -> Text {
  work = step.jobs().map(job => words.job(state.board, job)).join(" + ")
  var text =
    "{work}{if step.is_blocked { " (once reachable)" } else { "" }}. {words.benefit(step)}."
  for open in step.work {
    run = open.run else continue
    text.add(" Fuel for {words.site_name(state.board, open.job.site())}: {words.trips(run)}.")
  }

  text
}

fn section(title: Str, lines: [Text]) -> Text {
  if lines.is_empty() { "" } else { "{title}\n{lines.join("\n")}" }
}
