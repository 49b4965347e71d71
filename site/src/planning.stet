// The ranking for the board as it stands. Only its first steps are worked out at once. The others
// that have been asked for follow from a worker, so that a long list never holds the page.
import worker
import ./rules/outlook { Outlook }
import ./rules/plan { Plan, make_plan }
import ./rules/steps { Step }
import ./state

const steps_at_a_time = 10

// Each step costs a search of the whole board, so a small board can afford more of them at once.
const site_searches_at_once = 1000

pub const catching_up = "Catching up: the later steps are still being ranked."

var max_steps = steps_at_a_time
var ranked: Plan? = none
var last_listed = List<Step>()

live affordable = max(steps_at_a_time, site_searches_at_once / max(state.board.sites.size, 1))
live steps_at_once = min(@max_steps, @affordable)

pub live first = make_plan(state.present, @steps_at_once)
pub live current = if @ranked is some(plan) and plan.is_for(state.present) { plan } else { @first }
pub live is_catching_up = @current.has_more and @current.steps.size < @max_steps

// Meanwhile the old steps follow the current ones, so that nobody loses their place in the list.
// Their figures are out of date.
pub live listed = if @is_catching_up { @current.followed_by(@last_listed) } else { @current.steps }

pub fn rank_more() { @max_steps += steps_at_a_time }

task rank_later_steps {
  run while @is_catching_up
  restart on state.present

  while @is_catching_up {
    (present, plan) = (copy state.present, copy @current)
    count = min(plan.steps.size + steps_at_a_time, @max_steps)
    longer = await worker.run(() => plan.extended(present, count))
      else await rank_between_events(plan, present, count)
    @last_listed = longer.followed_by(@last_listed)
    @ranked = longer
  }
}

// A worker's script can't be loaded once the network is down, which is likely after a storm.
fn rank_between_events(take plan: Plan, present: Outlook, count: Int) -> Plan {
  var longer = plan
  while longer.has_more and longer.steps.size < count {
    await sleep(10ms)
    longer = longer.extended(present, longer.steps.size + 1)
  }

  longer
}
