// The site cards, in a column for each stage.
import icons { Icon }
import extra/sortable
import ../dispatch
import ../rules/conditions
import ../rules/sites { Site, Stage }
import ../state
import ../words
import ./parts { ConditionLabel, JobButton }
import ./site_editor { edit_site }

table meaning(stage: Stage) -> Str {
  :unreachable => "No crew can get there yet"
  :assessed    => "Damage known, needs a crew"
  :assigned    => "Work is under way"
  :repaired    => "Fixed, or never damaged"
}

pub view Cards() {
  live lists = Stage.all.map(stage => state.board.sites.filter(site => site.stage == stage))
  live board = sortable.board(
    @lists,
    site => site.id,
    site => site.name,
    on.move: dispatch.move_card(value.id, Stage.all[value.to.list], before: value.before),
  )

  <div class="stages">
    for at, stage in Stage.all key stage {
      <section class="stage" data-stage={stage}>
        <h2>{stage.label} <span class="badge">"{@lists[at].size}"</span></h2>
        <p>{meaning(stage)}</p>
        <sortable.Column class="pile" board={@board} index={at} label={stage.label}>
          view row(site) { <Card site={site}/> }
        </sortable.Column>
      </section>
    }
  </div>
}

view Card(site: Site) {
  at = state.board.position(site.id) else return
  condition = conditions.condition(state.present, at)
  served = state.board.people_under(site)

  <article class="site-card" data-condition={condition}>
    <header>
      <h3>
        <button class="link" aria-label="Edit {site.name}" on.click={edit_site(site.id)}>
          {site.name}
        </button>
      </h3>
      <ConditionLabel condition={condition}/>
    </header>
    <p>
      <Icon name={icons.users}/>
      if site.villages.is_empty() { "Relay only" } else { {words.people(served)} }
    </p>
    <p>
      <Icon name={if site.power is :grid { icons.plug } else { icons.fuel }}/>
      {words.power(site, state.now)}
    </p>
    if site.stage != :repaired {
      <p><Icon name={icons.wrench}/>"{site.repair_hours} h to repair"</p>
    }
    if site.stage == :assigned and not site.crew.is_empty() {
      <p><Icon name={icons.hard_hat}/>{site.crew}</p>
    }
    if not site.notes.is_empty() { <p class="notes">{site.notes}</p> }
    <Warning site={site}/>
    <footer>
      if site.stage != :repaired {
        <JobButton job={:repair(site.id)}/>
      } else if site.power is :generator(_) {
        <JobButton job={:refuel(site.id)}/>
      }
    </footer>
  </article>
}

view Warning(site: Site) {
  if state.waiting.first_where(entry => entry.site.id == site.id) is some(entry) {
    <p class="caution">{words.needs(state.board, entry)}</p>
  }
  if state.outages.first_where(outage => outage.takes(site.id)) is some(outage)
      and outage.at - state.now < 48h {
    <p class="caution" data-condition="no_fuel">
      "Goes dark in {words.span(outage.at - state.now)}"
    </p>
  }
}
