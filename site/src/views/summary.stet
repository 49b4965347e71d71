// The four figures at the top of the page.
import ../rules/forecast { headline }
import ../state
import ../words

pub view Summary() {
  live repaired = state.board.sites.count(site => site.stage == :repaired)
  live cut_off = state.waiting.count(entry => not entry.needs_fuel)
  live next_outage = copy headline(state.outages)

  <dl class="summary">
    <div>
      <dt>"People with signal"</dt>
      <dd class="figure">{state.present.people_at(0).with_commas()}</dd>
      <dd>"{state.present.percent_at(0)}% of {state.board.population().with_commas()}"</dd>
    </div>
    <div>
      <dt>"Sites live"</dt>
      <dd class="figure">"{state.present.live_sites().size} of {state.board.sites.size}"</dd>
      <dd>"{@repaired} marked repaired"</dd>
    </div>
    <div class.is-waiting={not state.waiting.is_empty()}>
      <dt>"Repaired but dark"</dt>
      <dd class="figure">"{state.waiting.size}"</dd>
      <dd>"{@cut_off} cut off, {state.waiting.size - @cut_off} out of fuel"</dd>
    </div>
    <div class.is-urgent={@next_outage is some(soon) and soon.at - state.now <= 6h}>
      <dt>"Next to go dark"</dt>
      if @next_outage is some(next) {
        <dd class="figure">"in {words.span(next.at - state.now)}"</dd>
        <dd>"{words.site_names(state.board, next.out_of_fuel)}, {words.people(next.people)}"</dd>
      } else {
        <dd class="figure">"None"</dd>
        <dd>"No live site runs on fuel"</dd>
      }
    </div>
  </dl>
}
