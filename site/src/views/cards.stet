// The site cards, in a column for each stage.
import icons { Icon }
import extra/sortable
import ../dispatch
import ../rules/conditions
import ../rules/jobs { Job }
import ../rules/sites { Site, Stage }
import ../state
import ../words
import ./parts { ConditionLabel, JobButton, TeamIcon }
import ./sending { SendButton, can_offer }
import ./site_editor { edit_site }

table meaning(stage: Stage) -> Str {
  :unreachable => "No crew can get there yet"
  :assessed    => "Damage known, needs a crew"
  :assigned    => "Work is under way"
  :repaired    => "Fixed, or never damaged"
}

pub view Cards() {
  live lists = Stage.all.map(stage => state.board.sites.filter(site => site.stage == stage))
  live board = sortable.board(
    @lists,
    site => site.id,
    site => site.name,
    on.move: dispatch.move_card(value.id, Stage.all[value.to.list], before: value.before),
  )

  <div class="stages">
    for at, stage in Stage.all key stage {
      <section class="stage" data-stage={stage}>
        <h2>{stage.label} <span class="badge">"{@lists[at].size}"</span></h2>
        <p>{meaning(stage)}</p>
        <sortable.Column class="pile" board={@board} index={at} label={stage.label}>
          view row(site) { <Card site={site}/> }
        </sortable.Column>
      </section>
    }
  </div>
}

view Card(site: Site) {
  at = state.board.position(site.id) else return
  condition = conditions.condition(state.present, at)
  served = state.board.people_under(site)
  sent_here = state.sent.filter(sent => sent.job.site() == site.id)

  <article class="site-card" data-condition={condition}>
    <header>
      <h3>
        <button class="link" aria-label="Edit {site.name}" on.click={edit_site(site.id)}>
          {site.name}
        </button>
      </h3>
      <ConditionLabel condition={condition}/>
    </header>
    <p>
      <Icon name={icons.users}/>
      if site.villages.is_empty() { "Relay only" } else { {words.people(served)} }
    </p>
    <p>
      <Icon name={if site.power is :grid { icons.plug } else { icons.fuel }}/>
      {words.power(site, state.now)}
    </p>
    if site.stage != :repaired {
      <p><Icon name={icons.wrench}/>"{site.repair_hours} h to repair"</p>
    }
    if site.stage == :assigned
        and not site.crew.is_empty()
        and not sent_here.any(sent => sent.job is :repair(_)) {
      <p><TeamIcon kind={:crew}/>{site.crew}</p>
    }
    for sent in sent_here key sent.team.id {
      <p>
        <TeamIcon kind={sent.team.kind}/>
        "{sent.team.name}{if sent.job is :mend(_, _) { " on a link" } else { "" }}, {words.due(sent)}"
      </p>
    }
    if not site.notes.is_empty() { <p class="notes">{site.notes}</p> }
    <Warning site={site}/>
    <footer>
      if site.stage != :repaired {
        <JobButton job={:repair(site.id)}/>
      }
      if site.power is :generator(_)
          and (site.stage == :repaired or sent_here.any(sent => sent.job is :refuel(_))) {
        <JobButton job={:refuel(site.id)}/>
      }
      for job in jobs_to_offer(site) key job { <SendButton job={job} label={offer(job)}/> }
    </footer>
  </article>
}

// A team can be sent from a card to work that the ranking leaves out.
fn jobs_to_offer(site: Site) -> List<Job> {
  var jobs: List<Job> = [:repair(site.id), :refuel(site.id)]
  for link in site.links.filter(link => link.is_cut) { jobs.push(:mend(site.id, link.source)) }
  jobs.filter(job => can_offer(job))
}

fn offer(job: Job) -> Text {
  match job {
    :repair(_) => "Send crew"
    :refuel(_) => "Send truck"
    :mend(_, source) => "Send crew to the link from {words.site_name(state.board, source)}"
  }
}

view Warning(site: Site) {
  if state.waiting.first_where(entry => entry.site.id == site.id) is some(entry) {
    <p class="caution">{words.needs(state.board, entry)}</p>
  }
  if state.outages.first_where(outage => outage.takes(site.id)) is some(outage)
      and outage.at - state.now < 48h {
    <p class="caution" data-condition="no_fuel">
      "Goes dark in {words.span(outage.at - state.now)}"
    </p>
  }
}
