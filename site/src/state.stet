// The board that's saved in this browser, and all that's worked out from it.
import json { Json }
import storage
import ./rules/board { Board }
import ./rules/conditions
import ./rules/example { example_board }
import ./rules/forecast
import ./rules/outlook { Outlook }

pub data Saved { board: Board, is_example: Bool = false }
pub Saved is Json

pub var now = this_minute()
var first_visit = fresh_example()

// The area `:unsent` survives a browser that's killed, as by a laptop's battery running out.
live store = storage.slot("board", @first_visit, area: :unsent)

pub live board = @store.value.board
pub live is_example = @store.value.is_example
pub live present = Outlook(@board, @now)
pub live outages = forecast.outages(@present)
pub live waiting = conditions.waiting_sites(@present)

task keep_time {
  loop {
    await sleep(5s)
    @now = this_minute()
  }
}

fn this_minute() -> Moment { Clock.now().round_down(1m) }

fn fresh_example() -> Saved {
  Saved { board: example_board(this_minute()), is_example: true }
}
