// What the page says about a board that's empty, made up or unreadable.
import icons { Icon }
import ../state
import ./board_menu { start_empty }
import ./site_editor { add_site }

pub view Notices() {
  if state.is_unreadable {
    <p class="alert danger" role="alert">
      "The board saved in this browser couldn't be read, so this is the example."
    </p>
  }
  if state.saved.is_example {
    <p class="example-notice">
      "This is a made-up typhoon on Catanduanes. Mark a job done, or click a tower. "
      <button class="link" on.click={start_empty()}>"Start your own board"</button>
    </p>
  }
}

pub view NoSites() {
  <div class="empty panel">
    <Icon name={icons.radio_tower}/>
    <h2>"No sites yet"</h2>
    <p>
      "Begin with a site that has its own line to the main network. Then add the towers that it feeds."
    </p>
    <button on.click={add_site()}>"Add the first site"</button>
  </div>
}
