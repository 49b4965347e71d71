// The form that records a new time for a team that has radioed in.
import widgets/dialog
import widgets/toasts
import ../rules/bookings { Sent }
import ../rules/teams { Errand, Team, time_left }
import ../state
import ../words

const not_whole = "Enter whole hours and whole minutes."

// The sending as it was when the form opened. Its row goes if it ends, and its site may too.
data Editing { team: Team, errand: Errand, title: Text }

var editing: Editing? = none

fn edit_time(sent: Sent) {
  errand = sent.team.errand else panic("a team that has been sent has an errand")
  @editing = Editing { team: sent.team, errand, title: words.job(state.board, sent.job) }
}

fn close() { @editing = none }

pub view UpdateTimeButton(sent: Sent) {
  <button class="ghost small" aria-label="Update time: {sent.team.name}" on.click={edit_time(sent)}>
    "Update time"
  </button>
}

pub view TimeEditor() {
  if @editing is some(it) { <Form key={it.team.id} opened={it}/> }
}

view Form(opened: Editing) {
  var hours: Int? = none
  var minutes: Int? = none
  var problem: Text? = none

  fn save() {
    left = time_left(@hours, @minutes) else {
      @problem = "Enter a time from 1 minute to 72 hours, with no minus sign."
      return
    }

    (team, errand) = (opened.team.id, copy opened.errand)
    state.change((board, now) => board.update_time(team, errand, left, now)) catch _ {
      @problem = "This sending has ended meanwhile, so the time wasn't saved."
      return
    }

    toasts.show("{opened.team.name} is now due in {words.span(1m * left)}.")
    close()
  }

  <dialog.Dialog aria-label="Update time" on.close={close()}>
    <form on.submit={save()}>
      <h2>{opened.title}</h2>
      <p class="hint">"How long from now until {opened.team.name} is done?"</p>
      <div class="time">
        <label>
          "Hours"
          <input
            autofocus
            inputmode="numeric"
            value={edit @hours}
            on.invalid={@problem = not_whole}
          />
        </label>
        <label>
          "Minutes"
          <input inputmode="numeric" value={edit @minutes} on.invalid={@problem = not_whole}/>
        </label>
      </div>
      if @problem is some(message) { <p class="alert danger" role="alert">{message}</p> }
      <footer>
        <button type="button" on.click={close()}>"Cancel"</button>
        <button class="primary">"Save time"</button>
      </footer>
    </form>
  </dialog.Dialog>
}
