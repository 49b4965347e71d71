// Handing a board on as a file, and replacing it with another.
import browser
import icons { Icon }
import json
import uploads
import widgets/dialog
import widgets/menus { Menu, MenuItem }
import ../report
import ../rules/board { Board }
import ../state { Saved, Unchecked }
import ../words

var is_opening = false

pub view BoardMenu() {
  <Menu class="ghost icon" aria-label="More" data-tip="More">
    view label() { <Icon name={icons.ellipsis}/> }
    <MenuItem on.click={report.copy_report()}>
      <Icon name={icons.clipboard_list}/>"Copy a situation report"
    </MenuItem>
    <MenuItem on.click={download()}><Icon name={icons.download}/>"Download this board"</MenuItem>
    if state.has_set_aside {
      <MenuItem on.click={download_unreadable()}>
        <Icon name={icons.download}/>"Download the save that couldn't be read"
      </MenuItem>
    }
    <MenuItem on.click={@is_opening = true}>
      <Icon name={icons.folder_open}/>"Open a board file"
    </MenuItem>
    <MenuItem on.click={start_empty()}>
      <Icon name={icons.file_plus}/>"Start an empty board"
    </MenuItem>
    <MenuItem on.click={replace_with(state.fresh_example())}>
      <Icon name={icons.rotate_ccw}/>"Load the example"
    </MenuItem>
  </Menu>
}

// This is drawn outside the top bar, whose dark colors it would otherwise take.
pub view BoardOpener() {
  if @is_opening { <OpenDialog on.close={@is_opening = false}/> }
}

pub fn start_empty() { replace_with(Saved { board: Board() }) }

action replace_with(next: Saved) {
  skip if running

  if state.has_own_work() {
    detail = if state.is_unreadable {
      "The saved board couldn't be read, so Undo won't bring it back."
    } else {
      "Undo brings this one back, but only until the page is closed or reloaded. "
        + "A change in another tab also ends Undo, and it goes back only {state.max_undos} changes."
    }

    if not await dialog.confirm(
      "Replace this board?",
      detail: detail,
      accept: "Replace",
      is_destructive: true,
    ) {
      return
    }
  }

  state.replace_all(next)
}

fn download() {
  Files.download(File([json.encode(state.saved)], "tower-board.json"))
}

pub fn download_unreadable() {
  text = state.unreadable_text() else return
  Files.download(File([text], "unreadable-tower-board.txt"))
}

view OpenDialog(on.close) {
  var problem: Text? = none

  action open_first(files: List<File>) {
    skip if running

    text = await Files.read_text(files.first() else return) else ""

    // A file isn't mended, since whoever made it knows better than we do what it should say.
    if json.try_decode<Unchecked>(text) is some(file) and file.board.fault() is some(fault) {
      @problem = words.fault(fault)
    } else if json.try_decode<Saved>(text) is some(found) {
      replace_with(found)
      await on.close()
    } else {
      @problem = "That isn't a board file"
    }
  }

  <dialog.Dialog aria-label="Open a board" on.close={on.close()}>
    <div class="stack">
      <h2>"Open a board"</h2>
      <uploads.DropZone class="empty" on.files={open_first(value)}>
        <p>
          "Drop a downloaded board here. It replaces this one, with its fuel counted down to now."
        </p>
        <uploads.FileButton accept=".json" multiple={false} on.files={open_first(value)}>
          "Choose a file"
        </uploads.FileButton>
      </uploads.DropZone>
      if @problem is some(reason) {
        <p class="alert danger" role="alert">"{reason}, so nothing was changed."</p>
      }
      <button on.click={on.close()}>"Cancel"</button>
    </div>
  </dialog.Dialog>
}
