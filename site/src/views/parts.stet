// Small views that several others share.
import icons { Icon }
import ../dispatch
import ../rules/conditions { Condition }
import ../rules/jobs { Job }
import ../rules/sites { Stage }
import ../rules/teams { TeamKind }
import ../state

pub view ConditionLabel(condition: Condition) {
  <span class="condition" data-condition={condition}>{condition.label}</span>
}

pub view JobIcon(job: Job) {
  match job {
    :repair(_) => <Icon name={icons.wrench}/>
    :refuel(_) => <Icon name={icons.fuel}/>
    :mend(_, _) => <Icon name={icons.cable}/>
  }
}

pub view TeamIcon(kind: TeamKind) {
  match kind {
    :crew => <Icon name={icons.hard_hat}/>
    :truck => <Icon name={icons.truck}/>
  }
}

// A button that changes or moves its own row. Another button may then be under the pointer, so the
// second click of a double click is ignored.
pub view RowButton(children: view(), on.press, ...button) {
  <button ... on.click={if event.click_count < 2 { on.press() }}>
    children()
  </button>
}

// Records the next thing that happens to a job.
pub view JobButton(job: Job) {
  site = state.board.site(job.site()) else return
  label = match job {
    :repair(_) => next_move(site.stage)
    :refuel(_) => "Mark refueled"
    :mend(_, _) => "Mark link fixed"
  }

  <RowButton class="small" aria-label="{label}: {site.name}" on.press={dispatch.advance(job)}>
    {label}
  </RowButton>
}

table next_move(stage: Stage) -> Str {
  :unreachable           => "Mark assessed"
  :assessed              => "Assign crew"
  :assigned or :repaired => "Mark repaired"
}
