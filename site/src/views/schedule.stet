// Each team, and what it does in the next 48 hours.
import icons { Icon }
import locale
import ../background
import ../dispatch
import ../rules/bookings { Sent }
import ../rules/hours { horizon }
import ../rules/lanes { Lane, Slot }
import ../rules/teams { Team }
import ../schedule_words
import ../scheduling
import ../state
import ../words
import ./parts { RowButton, TeamIcon }
import ./sending { RecallButton }
import ./team_editor { TeamEditor }
import ./time_editor { UpdateTimeButton }

pub view ScheduleTab() {
  var is_adding = false
  var editing: Team? = none

  <section class="schedule" aria-label="Schedule">
    <header class="panel">
      <div>
        if scheduling.has_teams {
          <h2>"The next 48 hours"</h2>
          <p class="worth">{schedule_words.worth()}</p>
          <p class="hint progress">
            if scheduling.is_catching_up {
              {background.catching_up}
            } else {
              "Every step that's ready, in the ranking's order."
            }
          </p>
          <p class="hint">
            "Trucks skip a site that can't bring anyone signal. In their free time, they make any "
            "other trips that add signal."
          </p>
        } else {
          <h2>"No teams yet"</h2>
          <p class="hint">
            "Add your crews and fuel trucks, and the ranked work is shared among them."
          </p>
        }
      </div>
      <button on.click={@is_adding = true}><Icon name={icons.plus}/>"Add team"</button>
    </header>
    if scheduling.has_teams {
      for lane in scheduling.current.lanes key lane.team.id {
        <TeamLane lane={lane} on.open={@editing = lane.team}/>
      }
      <ByHand/>
      <Unfit/>
    }
    if @is_adding or @editing is not none {
      <TeamEditor
        key={@editing?.id}
        team={@editing}
        on.close={(@is_adding, @editing) = (false, none)}
      />
    }
  </section>
}

view TeamLane(lane: Lane, on.open) {
  team = lane.team

  <section class="panel lane" data-kind={team.kind}>
    <header>
      <TeamIcon kind={team.kind}/>
      <h3>
        <button class="link" aria-label="Edit team {team.name}" on.click={on.open()}>
          {team.name}
        </button>
      </h3>
      <span class="hint">{team.kind.label}</span>
    </header>
    if lane.slots.is_empty() {
      <p class="hint">"Free, with nothing scheduled."</p>
    } else {
      <Axis/>
    }
    for at, slot in lane.slots key at {
      sent = scheduling.sent_in(lane, slot)
      <SlotRow slot={slot} sent={sent}>
        if sent is some(out) {
          <div class="actions"><UpdateTimeButton sent={out}/><RecallButton sent={out}/></div>
        } else if at == 0 {
          <RowButton
            class="small"
            aria-label="Send {team.name} now"
            on.press={dispatch.send(team, slot.job)}
          >
            "Send now"
          </RowButton>
        }
      </SlotRow>
    }
  </section>
}

view Axis() {
  <div class="axis" aria-hidden="true">
    for ahead in 0..horizon by 12 { <span>{locale.moment_time(state.now + 1h * ahead)}</span> }
  </div>
}

view SlotRow(slot: Slot, sent: Sent?, children: view()) {
  <div class="slot" class.is-sent={slot.is_sent} class.is-overdue={sent?.is_overdue() == true}>
    <div class="about">
      <div>
        <strong>{words.job(state.board, slot.job)}</strong>
        <small>{schedule_words.times(slot, sent)}</small>
      </div>
      children()
    </div>
    <div class="track" aria-hidden="true">
      <div
        class="bar"
        style.left="{percent(slot.start)}%"
        style.right="{100.0 - percent(min(slot.end, horizon * 60))}%"
      ></div>
    </div>
  </div>
}

fn percent(minutes: Int) -> F64 { F64(minutes) * 100.0 / F64(horizon * 60) }

view ByHand() {
  live slots = scheduling.current.by_hand()

  if @slots.is_empty() { return }
  <section class="panel lane by-hand">
    <header><h3>"Crew assigned, with no team"</h3></header>
    <Axis/>
    for slot in @slots key slot.job { <SlotRow slot={slot} sent={none}></SlotRow> }
  </section>
}

view Unfit() {
  if scheduling.current.unfit.is_empty() { return }
  <section class="panel unfit">
    <h3>"Doesn't fit"</h3>
    for job in scheduling.current.unfit key job {
      <p>
        <strong>{words.job(state.board, job)}</strong>" "
        <small>{schedule_words.why_unfit(job)}</small>
      </p>
    }
  </section>
}
