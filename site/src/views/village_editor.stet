// The form that adds a village, or changes one.
import widgets/dialog
import widgets/toasts
import ../rules/board { Refusal }
import ../rules/merging { newest_village }
import ../rules/sites { People, Village, VillageId }
import ../state
import ../words

pub view VillageEditor(village: Village?, on.close, on.add: VillageId) {
  var name: Text = village?.name else ""
  var people: People? = village?.people
  var problem: Text? = none

  fn save() {
    typed_name = @name.trim()
    count = @people else return
    if village is some(was) {
      typed = Village { ..was, name: typed_name, people: count }
      state.change((board, _) => {
        current = board.village(was.id) else fail Refusal.gone
        board.update_village(newest_village(typed, was, current))
      })
    } else {
      on.add(state.change((board, _) => board.add_village(typed_name, count)))
    }

    on.close()
  }

  fn remove(gone: Village) {
    state.change((board, _) => board.remove_village(gone.id))
    toasts.show("{gone.name} was removed. Undo brings it back.")
    on.close()
  }

  <dialog.Dialog aria-label="Village" on.close={on.close()}>
    <form on.submit={save() catch refusal { @problem = words.refusal(refusal, :village) }}>
      <h2>
        if village is none { "Add a village" } else { "Edit village" }
      </h2>
      <label>"Village name" <input required autofocus value={edit @name}/></label>
      <label>
        "People who live there" <input required inputmode="numeric" value={edit @people}/>
      </label>
      if @problem is some(message) { <p class="alert danger" role="alert">{message}</p> }
      <footer>
        if village is some(existing) {
          <button type="button" class="ghost remove" on.click={remove(existing)}>
            "Remove village"
          </button>
        }
        <button type="button" on.click={on.close()}>"Cancel"</button>
        <button class="primary">"Save village"</button>
      </footer>
    </form>
  </dialog.Dialog>
}
