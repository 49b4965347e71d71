// A chart of how many people have signal in each hour, which also sets the hour on the map.
import ../planning
import ../rules/hours { horizon }
import ../rules/outlook { Outlook }
import ../scheduling
import ../state
import ../viewing

pub view Timeline() {
  live hour = viewing.hour

  <div class="timeline">
    <header>
      <h2>
        if @hour == 0 {
          "People with signal, hour by hour"
        } else {
          "Forecast for {@hour} h from now"
        }
      </h2>
      if @hour > 0 {
        <button class="small" on.click={viewing.back_to_now()}>"Back to now"</button>
      }
      <div class="futures">
        <Future label="If nothing is done" with_plan={false} outlook={state.present}/>
        if not viewing.planned.agenda.is_empty() {
          <Future
            label={plan_label(viewing.steps_followed)}
            with_plan={true}
            outlook={viewing.planned}
          />
        }
      </div>
    </header>
    <div class="chart">
      <svg viewBox="0 0 {horizon} 100" preserveAspectRatio="none" aria-hidden="true">
        for at in 0..horizon {
          <g>
            <rect class="everyone" x="{at}.08" width="0.84" height="100"/>
            <rect class="planned" x="{at}.08" width="0.84" height={viewing.planned.percent_at(at)}/>
            <rect class="idle" x="{at}.08" width="0.84" height={state.present.percent_at(at)}/>
          </g>
        }
        <rect class="cursor" x={@hour} width="1" height="100"/>
      </svg>
      <input
        type="range"
        aria-label="Hours ahead"
        min="0"
        max={horizon - 1}
        value={viewing.hour}
        on.input={viewing.look_ahead(value)}
      />
    </div>
    <div class="ticks" aria-hidden="true">
      <span>"Now" <span class="wide-only">" · drag to look ahead"</span></span>
      for ahead in 12..horizon by 12 { <span>"+{ahead} h"</span> }
    </div>
  </div>
}

view Future(label: Str, with_plan: Bool, outlook: Outlook) {
  <button
    class="ghost small future"
    class.with-plan={with_plan}
    aria-pressed={viewing.follows_plan == with_plan}
    on.click={viewing.choose_future(with_plan)}
  >
    "{label} "
    if viewing.hour > 0 {
      <strong>{outlook.people_at(viewing.hour).with_commas()}</strong>
    }
  </button>
}

fn plan_label(steps: Int) -> Text {
  if viewing.is_scheduled {
    return if scheduling.is_catching_up {
      "With the schedule (catching up)"
    } else {
      "With the schedule"
    }
  }

  match steps {
    0 => "When the crews finish"
    1 => "With step 1"
    else => "With steps 1–{steps}{if viewing.awaits_steps { " (catching up)" } else { "" }}"
  }
}
