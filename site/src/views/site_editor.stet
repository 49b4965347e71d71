// The sheet in which a site is added or changed.
import icons { Icon }
import widgets/dialog
import widgets/toasts
import ../rules/board { Refusal }
import ../rules/site_form { BadFuel, SiteForm }
import ../rules/sites { Site, SiteId }
import ../state
import ../words
import ./site_fields { BasicFields, LinkFields, PowerFields, VillageFields }
import ./village_editor { VillageEditor }

// The form as it was when it opened.
data Editing { opened: SiteForm, is_new: Bool }

var editing: Editing? = none

pub fn edit_site(id: SiteId) {
  @editing = Editing {
    opened: SiteForm(state.board.site(id) else return, state.now),
    is_new: false,
  }
}

// A board's first site is most likely its way in to the main network.
pub fn add_site() {
  site = Site {
    id: SiteId(-1),  // It gets a real one when it's saved. An old board may count from 0.
    name: "",
    stage: :assessed,
    is_gateway: state.board.sites.is_empty(),
  }

  @editing = Editing { opened: SiteForm { site }, is_new: true }
}

fn close() { @editing = none }

fn store(typed: SiteForm, opened: SiteForm, is_new: Bool) {
  state.change((board, now) => {
    if is_new {
      _ = board.add_site(typed.applied_to(opened.site, opened, now))
    } else {
      current = board.site(opened.site.id) else fail Refusal.gone
      board.update_site(typed.applied_to(current, opened, now))
    }
  })
}

fn remove(site: Site) {
  state.change((board, _) => board.remove_site(site.id))
  toasts.show("{site.name} was removed. Undo brings it back.")
  close()
}

pub view SiteEditor() {
  if @editing is some(it) {
    <Sheet key={it.opened.site.id} opened={it.opened} is_new={it.is_new}/>
  }
}

view Sheet(opened: SiteForm, is_new: Bool) {
  var form = opened
  var is_adding_village = false
  var problem: Text? = none

  fn save() {
    store(@form, opened, is_new) catch error {
      @problem = match error {
        Refusal(reason) => words.refusal(reason, :site)
        BadFuel(bad) =>
          "Fuel left has to be from 0 to {bad.tank_hours} hours, which is a full tank."
      }

      return
    }

    close()
  }

  action leave() {
    skip if running

    if @form == opened
        or await dialog.confirm(
          "Discard your changes?",
          accept: "Discard",
          decline: "Keep editing",
        ) {
      close()
    }
  }

  <dialog.Sheet class="site-sheet" side={:right} aria-label="Site" on.close={leave()}>
    <form on.submit={save()}>
      <header>
        <h2>
          if is_new { "Add a site" } else { {opened.site.name} }
        </h2>
        <button type="button" class="ghost icon" aria-label="Close" on.click={leave()}>
          <Icon name={icons.x}/>
        </button>
      </header>
      <div class="fields">
        <BasicFields site={edit @form.site}/>
        <PowerFields form={edit @form}/>
        <LinkFields site={edit @form.site}/>
        <VillageFields
          villages={edit @form.site.villages}
          on.new_village={@is_adding_village = true}
        />
      </div>
      <footer>
        if @problem is some(message) { <p class="alert danger" role="alert">{message}</p> }
        if not is_new {
          <button type="button" class="ghost remove" on.click={remove(opened.site)}>
            "Remove site"
          </button>
        }
        <button class="primary">"Save site"</button>
      </footer>
    </form>
    if @is_adding_village {
      <VillageEditor
        key="new"
        village={none}
        on.add={@form.site.villages.push(value)}
        on.close={@is_adding_village = false}
      />
    }
  </dialog.Sheet>
}
