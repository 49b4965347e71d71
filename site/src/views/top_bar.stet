// The page's title, and the commands that apply to the whole board.
import icons { Icon }
import ../state
import ./board_menu { BoardMenu }
import ./help { open_help }
import ./site_editor { add_site }

pub view TopBar() {
  <header class="top-bar dark">
    <h1><Icon name={icons.radio_tower}/>"Tower Restoration Board"</h1>
    <button
      class="ghost icon"
      aria-label="Undo"
      data-tip="Undo"
      disabled={not state.can_undo}
      on.click={state.undo_change()}
    >
      <Icon name={icons.undo_2}/>
    </button>
    <button
      class="ghost icon"
      aria-label="Redo"
      data-tip="Redo"
      disabled={not state.can_redo}
      on.click={state.redo_change()}
    >
      <Icon name={icons.redo_2}/>
    </button>
    <button
      class="ghost icon"
      aria-label="Help"
      data-tip="How the board works"
      on.click={open_help()}
    >
      <Icon name={icons.info}/>
    </button>
    <BoardMenu/>
    <button class="primary" aria-label="Add site" on.click={add_site()}>
      <Icon name={icons.plus}/><span class="wide-only">"Add site"</span>
    </button>
  </header>
}
