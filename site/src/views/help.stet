// The keyboard shortcuts, and the dialog that explains the board.
import widgets/dialog
import widgets/shortcuts { Command }
import ../state
import ./site_editor { add_site }

type Shortcut = add_site | undo | redo | help

const commands: List<Command<Shortcut>> = [
  Command { id: :add_site, label: "Add a site", keys: "n" },
  Command { id: :undo, label: "Undo", keys: "mod+z" },
  Command { id: :redo, label: "Redo", keys: "mod+shift+z" },
  Command { id: :help, label: "Show this help", keys: "?" },
]

var listener = shortcuts.Listener()
var is_open = false

pub fn open_help() { @is_open = true }

pub fn run_shortcut(key: KeyEvent) {
  shortcut = @listener.press(key, commands) else return
  match shortcut {
    :add_site => add_site()
    :undo => state.undo_change()
    :redo => state.redo_change()
    :help => open_help()
  }
}

pub view Help() {
  if not @is_open { return }
  <dialog.Dialog class="help" aria-label="How the board works" on.close={@is_open = false}>
    <div class="stack">
      <h2 tabindex="-1" autofocus>"How the board works"</h2>
      <p>
        <strong>"Repaired isn't live. "</strong>
        "A site also needs power, and a path of working links and live sites to the main network. "
        "A link runs one way, so enter it at both ends if signal can go either way."
      </p>
      <p>
        <strong>"Jobs are valued in person-hours. "</strong>
        "A 6-hour repair that reconnects 1,000 people gives them 42 of the next 48 hours. That's "
        "42,000 person-hours, or 7,000 per work hour. It's less if a generator on the path runs dry."
      </p>
      <p>
        <strong>"Refueling is every trip for 48 hours. "</strong>
        "Each is timed to arrive as the tank runs dry, and all of them count as work. Press Mark "
        "refueled after each delivery, and the rest are worked out again."
      </p>
      <p>
        <strong>"Nobody counts twice. "</strong>
        "A step gets credit only for what it adds to the steps above it and the work under way."
      </p>
      <p>
        <strong>"The ranking is advice. "</strong>
        "Its figures suppose that every job could start now. A job's hours include travel."
      </p>
      <p>
        <strong>"The schedule uses your teams. "</strong>
        "It gives them the ranked work in order, and then any other fuel trips that would add "
        "signal. Press Send when one leaves, and its job counts down until you mark it done or "
        "recall the team. If it radios in a new time, press Update time."
      </p>
      <p>
        <strong>"The board is kept only in this browser. "</strong>
        "Download it from the menu to hand it to the next shift."
      </p>
      <shortcuts.Sheet commands={commands}/>
      <button on.click={@is_open = false}>"Close"</button>
    </div>
  </dialog.Dialog>
}
