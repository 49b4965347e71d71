// What the dispatcher is looking at. None of this is saved, or changes the board.
import ./planning
import ./rules/bookings { end_of }
import ./rules/hours { Hour, horizon }
import ./rules/jobs { open_jobs }
import ./scheduling
import ./state

pub table Tab | label: Str {
  network     | "Network"
  cards       | "Site cards"
  schedule    | "Schedule"
  villages    | "Villages"
}

pub var tab = Tab.network

// The map shows this hour, with the ranking either followed or ignored.
pub var hour: Hour = 0
pub var follows_plan = false
pub var previewed_rank: Size? = none

pub live steps_followed = min(
  @previewed_rank else planning.current.steps.count(step => not step.is_blocked),
  planning.current.steps.size,
)

// Whether it would follow more of them, but they're still being ranked.
pub live awaits_steps = planning.is_catching_up and match @previewed_rank {
  some(rank) => rank > @steps_followed
  none => @steps_followed == planning.current.steps.size
}

// A preview supposes that its steps start now, whatever teams there are.
pub live is_scheduled = scheduling.has_teams and @previewed_rank is none

pub live planned = if @is_scheduled {
  scheduling.outlook
} else {
  planning.current.outlook_through(state.present, @steps_followed)
}

pub live shown = if @follows_plan { @planned } else { state.present }

// After a change, the map goes back to the present, so that a forecast isn't taken for its result.
task leave_forecast {
  restart on state.board

  back_to_now()
}

pub fn show_tab(chosen: Tab) { @tab = chosen }

pub fn look_ahead(to: Hour) { @hour = to }

// Nothing differs at hour 0, so from there this goes a day ahead.
pub fn choose_future(with_plan: Bool) {
  @follows_plan = with_plan
  if @hour == 0 { @hour = 24 }
}

// Shows the first hour in which this step and all those above it would be done. A site needn't wait
// for fuel any longer than one trip takes.
pub fn preview(rank: Size) {
  followed = planning.current.jobs_through(rank)
  booked = planning.current.under_way.booked
  work = open_jobs(state.board, state.now).filter(open => {
    followed.has(open.job) and (open.job is :refuel(_) or end_of(booked, open.job) is none)
  })

  ends = work.map(open => Int(open.run?.trip_hours else open.hours))
    + booked.map(booking => booking.ends.ceil_div(60))
  @hour = min(ends.max() else 1, horizon - 1)
  (@tab, @follows_plan, @previewed_rank) = (:network, true, rank)
  Window.scroll_into_view("network")
}

pub fn back_to_now() { (@hour, @follows_plan, @previewed_rank) = (0, false, none) }
