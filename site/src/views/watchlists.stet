// The sites that will go dark next, and those that are repaired but still dark.
import icons { Icon }
import locale
import ../rules/conditions { Waiting }
import ../rules/forecast { Outage }
import ../state
import ../words

pub view GoingDark() {
  <section class="panel going-dark">
    <h2>"Going dark next"</h2>
    <p class="hint">
      if state.outages.is_empty() {
        "No live site runs on fuel."
      } else {
        "If no fuel arrives and nothing is repaired."
      }
    </p>
    <ol>
      for outage in state.outages { <OutageRow outage={outage}/> }
    </ol>
  </section>
}

view OutageRow(outage: Outage) {
  <li class.is-soon={outage.at - state.now <= 24h}>
    <div>
      <strong>"in {words.span(outage.at - state.now)}"</strong>
      <small>{locale.date_time(outage.at, date_style: :month_and_day)}</small>
    </div>
    <div class="what">
      <p>{words.outage(state.board, outage)}</p>
      <small>
        if outage.people == 0 {
          "Nobody loses signal."
        } else {
          "{words.people(outage.people)} will lose signal."
        }
      </small>
    </div>
  </li>
}

pub view StillDark() {
  <section class="panel still-dark">
    <h2>"Repaired but dark"</h2>
    <p class="hint">
      if state.waiting.is_empty() {
        "No repaired site is waiting for anything."
      } else {
        "What each site is waiting for. Any one of its links will do."
      }
    </p>
    <ul>
      for entry in state.waiting key entry.site.id { <WaitingRow entry={entry}/> }
    </ul>
  </section>
}

view WaitingRow(entry: Waiting) {
  <li>
    <strong>{entry.site.name}</strong>
    <div class="needs">
      if entry.needs_fuel {
        <p data-condition="no_fuel"><Icon name={icons.fuel}/>"Fuel for its generator"</p>
      }
      for at, link in entry.links key at {
        <p data-condition="cut_off">
          <Icon name={icons.unlink}/>{words.broken_link(state.present, link)}
        </p>
      }
      if entry.needs_signal and entry.links.is_empty() {
        <p data-condition="cut_off"><Icon name={icons.unlink}/>"No link has been entered for it"</p>
      }
    </div>
  </li>
}
