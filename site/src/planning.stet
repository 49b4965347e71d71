// The ranking for the board as it stands. Its later steps follow from the background.
import ./background
import ./rules/plan { Plan, make_plan }
import ./rules/steps { Step }
import ./state

const steps_at_a_time = 10

// Each step costs a search of the whole board, so a small board can afford more of them at once.
const site_searches_at_once = 1000

var max_steps = steps_at_a_time
var longer: Plan? = none
var last_listed = List<Step>()

live affordable = max(steps_at_a_time, site_searches_at_once / max(state.board.sites.size, 1))
live steps_at_once = min(@max_steps, @affordable)

pub live first = make_plan(state.present, @steps_at_once)

pub live current = if @longer is some(plan) and plan.ranker.is_for(state.present) {
  plan
} else {
  @first
}

pub live is_catching_up = @current.has_more() and @current.steps.size < @max_steps

// Meanwhile the old steps follow the current ones, so that nobody loses their place in the list.
// Their figures are out of date.
pub live listed = if @is_catching_up { @current.followed_by(@last_listed) } else { @current.steps }

pub fn rank_more() { @max_steps += steps_at_a_time }

task rank_later_steps {
  run while @is_catching_up
  restart on state.present

  while @is_catching_up {
    (present, shown) = (copy state.present, copy @current)
    count = min(shown.steps.size + steps_at_a_time, @max_steps)
    ranked = await background.carry_on(shown, (edit plan) => plan.rank_next(present, count))
    @last_listed = ranked.followed_by(@last_listed)
    @longer = ranked
  }
}
