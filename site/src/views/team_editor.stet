// The form that adds a team, or renames or removes one.
import widgets/dialog
import widgets/toasts
import ../rules/board { Refusal }
import ../rules/merging { newest }
import ../rules/teams { Team, TeamKind }
import ../state
import ../words

pub view TeamEditor(team: Team?, on.close) {
  var name: Text = team?.name else ""
  var kind = TeamKind.crew
  var problem: Text? = none

  fn save() {
    (typed, chosen) = (@name.trim(), @kind)
    if team is some(was) {
      // A name that wasn't touched leaves alone what another tab has made it.
      state.change((board, _) => {
        current = board.team(was.id) else fail Refusal.gone
        board.rename_team(was.id, newest(Text(typed), was.name, current.name))
      })
    } else {
      _ = state.change((board, _) => board.add_team(typed, chosen))
    }

    on.close()
  }

  fn remove(gone: Team) {
    state.change((board, _) => board.remove_team(gone.id))
    toasts.show("{gone.name} was removed. Undo brings it back.")
    on.close()
  }

  <dialog.Dialog aria-label="Team" on.close={on.close()}>
    <form on.submit={save() catch refusal { @problem = words.refusal(refusal, :team) }}>
      <h2>
        if team is none { "Add a team" } else { "Edit team" }
      </h2>
      <label>"Team name" <input required autofocus value={edit @name}/></label>
      if team is none {
        <label>
          "Kind"
          <select value={edit @kind}>
            for choice in TeamKind.all { <option value={choice.name}>{choice.label}</option> }
          </select>
        </label>
      }
      if @problem is some(message) { <p class="alert danger" role="alert">{message}</p> }
      <footer>
        if team is some(existing) {
          <button
            type="button"
            class="ghost remove"
            on.click={remove(existing) catch refusal { @problem = words.refusal(refusal, :team) }}
          >
            "Remove team"
          </button>
        }
        <button type="button" on.click={on.close()}>"Cancel"</button>
        <button class="primary">"Save team"</button>
      </footer>
    </form>
  </dialog.Dialog>
}
