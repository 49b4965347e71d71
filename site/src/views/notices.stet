// What the page says about a board that's empty, made up, unreadable, mended or ahead of the clock.
import icons { Icon }
import ../state
import ../words
import ./board_menu { download_unreadable, start_empty }
import ./site_editor { add_site }

pub view Notices() {
  if state.is_unreadable {
    <p class="alert danger" role="alert">
      <span>"The board saved in this browser couldn't be read, so this is the example."</span>
      <button class="link" on.click={download_unreadable()}>"Download the saved text"</button>
    </p>
  }
  if not state.mends.is_empty() {
    <div class="alert warning" role="alert">
      <div class="mends">
        "The saved board had faults, and was mended. Check these now, since this notice goes when "
        "a change is saved."
        <ul>
          for at, mend in state.mends key at { <li>{words.mend(mend)}</li> }
        </ul>
      </div>
    </div>
  }
  if what_is_ahead() is some(what) {
    <p class="alert warning" role="alert">
      "{what} later than this device's clock says it is, so it isn't counting down. "
      "Check the clock. If that's right: "
      <button class="link" on.click={state.count_down_from_now()}>"Count down from now"</button>
    </p>
  }
  if state.saved.is_example {
    <p class="example-notice">
      "This is a made-up typhoon on Catanduanes. Mark a job done, or click a tower. "
      <button class="link" on.click={start_empty()}>"Start your own board"</button>
    </p>
  }
}

fn what_is_ahead() -> Text? {
  errands = state.board.teams.filter_map(team => team.errand)
  stalled = errands.filter(errand => (errand.update?.made_at else errand.sent_at) > state.now)
  given = if stalled.any(errand => errand.update is not none) { "given its time" } else { "sent" }
  match (state.board.is_read_after(state.now), not stalled.is_empty()) {
    (true, true) => "Some fuel was read, and some work was {given},"
    (true, false) => "Some fuel was read"
    (false, true) => "Some work was {given}"
    (false, false) => none
  }
}

pub view NoSites() {
  <div class="empty panel">
    <Icon name={icons.radio_tower}/>
    <h2>"No sites yet"</h2>
    <p>
      "Begin with a site that has its own line to the main network. Then add the towers that it feeds."
    </p>
    <button on.click={add_site()}>"Add the first site"</button>
  </div>
}
