// The board that's saved in this browser, and all that's worked out from it.
import json { Json }
import storage
import extra/undo
import ./rules/board { Board }
import ./rules/bookings { Sent, sent_work }
import ./rules/conditions
import ./rules/drafts { Draft }
import ./rules/example { example_board, is_untouched_example }
import ./rules/forecast
import ./rules/mending { Mend }
import ./rules/outlook { Outlook }
import ./rules/teams { TeamId }

pub const max_undos = 100

const save_key = "board"

// The slot moves a save that it can't read here, before it writes over it.
const set_aside_key = "board.unread"

pub data Saved { board: Board, is_example: Bool = false }
pub Saved is Json

// A saved board is mended as it's read. This is what it says before that.
pub data Unchecked { board: Draft }
pub Unchecked is Json

pub var now = this_minute()
var first_visit = fresh_example()
var history = undo.History<Saved>.new(max_steps: max_undos)
pub var has_set_aside = false
pub var mends = List<Mend>()

// The area `:unsent` survives a browser that's killed, as by a laptop's battery running out.
live store = storage.slot(
  save_key,
  @first_visit,
  from_text: read_save,
  area: :unsent,
  on.outside_change: hear_other_tab(),
)

pub live saved = @store.value
pub live is_unreadable = @store.is_unreadable

pub live board = @saved.board
pub live present = Outlook(@board, @now)
pub live outages = forecast.outages(@present)
pub live waiting = conditions.waiting_sites(@present)
pub live sent = sent_work(@board, @now)
pub live can_undo = @history.can_undo()
pub live can_redo = @history.can_redo()

pub fn sending_of(team: TeamId) -> Sent? { @sent.first_where(sent => sent.team.id == team) }

fn read_save(text: Str) -> Saved? {
  found = try json.try_decode<Saved>(text)
  Saved { ..found, board: found.board.with_room_for_ids() }
}

// Saves a change as one step that can be undone. The closure is also given the time.
pub fn change<R: Owned, E>(make: pure fn(edit Board, Moment) -> R fails E) -> R fails E {
  moment = this_minute()
  @now = moment
  (before, answer) = @store.change(newest => {
    was = copy newest
    (was, make(edit newest.board, moment))
  })

  if before != @saved { @history.record(before) }
  answer
}

// A save that can't be read may be anything, so it counts as work.
pub fn has_own_work() -> Bool {
  catch_up()
  @is_unreadable or not (@board.is_empty() or is_untouched_example(@board))
}

pub fn replace_all(next: Saved) {
  catch_up()
  @now = this_minute()
  @history.record(@saved)

  // A file may come from a device whose clock is ahead, and its fuel and its sent work have to
  // start counting down.
  @store.set(Saved { ..next, board: next.board.as_of(@now).replacing(@board) })
}

// Saves each fuel reading, sending and update that's ahead of the clock as made now. This isn't
// done unasked, since the clock may be the one that's wrong, and putting that right would then
// drain every tank.
pub fn count_down_from_now() { change((board, moment) => board = board.as_of(moment)) }

// The other tab may have read a gauge in a minute that this one hasn't noticed yet.
fn hear_other_tab() {
  // A test's tabs all notice each minute at once, so no test can show this.
  claim Clock.now called

  @now = this_minute()
  @history.clear()
}

// A tab that the browser has frozen isn't told what the others save. So this comes before anything
// that writes over the whole board.
pub fn catch_up() { @store.read_again() }

pub fn undo_change() {
  catch_up()
  var version = copy @saved
  if @history.undo(edit version) { restore(version) }
}

pub fn redo_change() {
  catch_up()
  var version = copy @saved
  if @history.redo(edit version) { restore(version) }
}

fn restore(version: Saved) {
  @store.set(Saved { ..version, board: version.board.restored_over(@board) })
}

// The save that couldn't be read, exactly as it is, even if it has since been written over.
pub fn unreadable_text() -> Text? {
  catch_up()
  Storage.get(:unsent, if @is_unreadable { save_key } else { set_aside_key })
}

// What was mended is told until the stored text changes, so it outlasts a reload or a failed save.
task look_at_storage {
  restart on @saved, @is_unreadable

  @has_set_aside = Storage.get(:unsent, set_aside_key) is not none
  @mends = if @is_unreadable { [] } else { stored_mends() }
}

fn stored_mends() -> List<Mend> {
  text = Storage.get(:unsent, save_key) else return []
  Unchecked { board: draft } = json.try_decode<Unchecked>(text) else return []
  mending.mends(draft)
}

task keep_time {
  loop {
    await sleep(this_minute() + 1m - Clock.now())
    catch_up()
    @now = this_minute()
  }
}

fn this_minute() -> Moment { Clock.now().round_down(1m) }

pub fn fresh_example() -> Saved {
  Saved { board: example_board(this_minute()), is_example: true }
}
