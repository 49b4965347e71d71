// Sending a team to a job, and recalling it.
import widgets/dialog
import ../dispatch
import ../rules/bookings { Sent }
import ../rules/jobs { Job }
import ../rules/sending { obstacle }
import ../rules/teams { Team, kind_for }
import ../state
import ../words
import ./parts { RowButton }

var offered: Job? = none

// Whether the board has teams for this kind of job, and one of them could be given it once it's
// free.
pub fn can_offer(job: Job) -> Bool {
  state.board.teams.any(team => team.kind == kind_for(job)) and obstacle(state.board, job) is none
}

pub view SendButton(job: Job, label: Str = "Send") {
  if not can_offer(job) { return }
  <button
    class="small"
    aria-label="{label}: {words.job(state.board, job)}"
    on.click={@offered = job}
  >
    {label}
  </button>
}

pub view RecallButton(sent: Sent) {
  <RowButton
    class="ghost small"
    aria-label="Recall {sent.team.name}"
    on.press={dispatch.recall(sent.team, sent.job)}
  >
    "Recall"
  </RowButton>
}

fn send_and_close(team: Team, job: Job) {
  @offered = none
  dispatch.send(team, job)
}

pub view SendDialog() {
  job = @offered else return

  <dialog.Dialog aria-label="Send a team" on.close={@offered = none}>
    <div class="stack">
      <h2>{words.job(state.board, job)}</h2>
      <p class="hint">
        if job is :refuel(_) {
          "Which truck is leaving now, for one trip?"
        } else {
          "Which crew is leaving now?"
        }
      </p>
      <ul class="list choices">
        for team in state.board.teams.filter(team => team.kind == kind_for(job)) {
          <li>
            <div>{team.name}<small>{whereabouts(team)}</small></div>
            <button
              class="small"
              aria-label="Send {team.name}"
              disabled={team.errand is not none}
              on.click={send_and_close(team, job)}
            >
              "Send"
            </button>
          </li>
        }
      </ul>
      <button on.click={@offered = none}>"Cancel"</button>
    </div>
  </dialog.Dialog>
}

fn whereabouts(team: Team) -> Text {
  sent = state.sending_of(team.id) else return "Free"
  "{words.job(state.board, sent.job)}, {words.due(sent)}"
}
