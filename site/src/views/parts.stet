// Small views that several others share.
import icons { Icon }
import ../dispatch
import ../rules/conditions { Condition }
import ../rules/jobs { Job }
import ../rules/sites { Stage }
import ../state

pub view ConditionLabel(condition: Condition) {
  <span class="condition" data-condition={condition}>{condition.label}</span>
}

pub view JobIcon(job: Job) {
  match job {
    :repair(_) => <Icon name={icons.wrench}/>
    :refuel(_) => <Icon name={icons.fuel}/>
    :mend(_, _) => <Icon name={icons.cable}/>
  }
}

// Records the next thing that happens to a job. That moves its row away, and another's button may
// take its place, so the second click of a double click is ignored.
pub view JobButton(job: Job) {
  site = state.board.site(job.site()) else return
  label = match job {
    :repair(_) => next_move(site.stage)
    :refuel(_) => "Mark refueled"
    :mend(_, _) => "Mark link fixed"
  }

  <button
    class="small"
    aria-label="{label}: {site.name}"
    on.click={if event.click_count < 2 { dispatch.advance(job) }}
  >
    {label}
  </button>
}

table next_move(stage: Stage) -> Str {
  :unreachable           => "Mark assessed"
  :assessed              => "Assign crew"
  :assigned or :repaired => "Mark repaired"
}
