// The repairs and fuel trips, in the order that they should be done.
import icons { Icon }
import ../background
import ../planning
import ../rules/bookings { Sent, first_due }
import ../rules/jobs { Job, OpenJob, open_jobs }
import ../rules/repeats { without_repeats }
import ../rules/steps { Step }
import ../rules/supports { Support }
import ../rules/teams { assigned_by_hand }
import ../rules/unranked { Reason, unranked_sites }
import ../state
import ../viewing
import ../words
import ./parts { JobButton, JobIcon, TeamIcon }
import ./sending { RecallButton, SendButton }
import ./time_editor { UpdateTimeButton }

pub view Ranking() {
  live steps = planning.listed
  live first_blocked = @steps.find_where(step => step.is_blocked)
  live best_score = planning.current.steps.map(step => step.score()).max() else 0

  <aside class="ranking" aria-labelledby="ranking-title" tabindex="-1">
    <header>
      <h2 id="ranking-title">"What to do next"</h2>
      <p class="hint">
        "Ranked by the person-hours of signal that each hour of work adds in the next 48 hours."
      </p>
    </header>
    <UnderWay/>
    for at, step in @steps key step.jobs() {
      if @first_blocked == at { <h3>"Once a site can be reached"</h3> }
      <StepCard step={step} rank={at + 1} best_score={@best_score}/>
    }
    if @steps.is_empty() {
      <p class="panel">
        "Nothing to send. Repairs and fuel trips appear here when they would add signal."
      </p>
    }
    if planning.current.has_more() {
      <button on.click={planning.rank_more()}>"Rank more"</button>
    } else {
      <LeftOut/>
    }
    if planning.is_catching_up { <p class="hint">{background.catching_up}</p> }
  </aside>
}

view UnderWay() {
  live crewed = assigned_by_hand(state.board.teams, state.board.sites)
  live gain =
    planning.current.outlook_through(state.present, 0).person_hours() - state.present.person_hours()

  if @crewed.is_empty() and state.sent.is_empty() { return }
  <section class="panel under-way" aria-label="Under way">
    for sent in state.sent key sent.team.id { <SentRow sent={sent}/> }
    for site in @crewed {
      <div class="job">
        <TeamIcon kind={:crew}/>
        <div>
          <strong>{site.name}</strong>
          <small>
            "{if site.crew.is_empty() { "A crew" } else { site.crew }} is on it, {site.repair_hours} h"
          </small>
        </div>
        <JobButton job={:repair(site.id)}/>
      </div>
    }
    <p class="hint">"Under way, and worth {@gain.with_commas()} person-hours."</p>
  </section>
}

view SentRow(sent: Sent) {
  // A delivery ends the site's trip that's due first, so only that one has the button.
  is_next = first_due(state.board, sent.job, state.now) is some(at)
    and state.board.teams[at].id == sent.team.id

  <div class="job" class.is-overdue={sent.is_overdue()}>
    <TeamIcon kind={sent.team.kind}/>
    <div>
      <strong>
        if sent.job is :repair(site) {
          {words.site_name(state.board, site)}
        } else {
          {words.job(state.board, sent.job)}
        }
      </strong>
      <small>"{sent.team.name} is on it, {words.due(sent)}"</small>
    </div>
    <div class="actions">
      if is_next { <JobButton job={sent.job}/> }
      <UpdateTimeButton sent={sent}/>
      <RecallButton sent={sent}/>
    </div>
  </div>
}

view StepCard(step: Step, rank: Int, best_score: Int) {
  live is_stale = rank > planning.current.steps.size
  live is_previewed = viewing.follows_plan and viewing.previewed_rank == rank

  <article class="panel step" class.is-blocked={step.is_blocked} class.is-stale={@is_stale}>
    if @is_stale { <p class="hint pending">"Catching up…"</p> }
    <header>
      <span class="rank">"{rank}"</span>
      <h3>{words.benefit(step)}</h3>
      <button
        class="ghost icon small"
        aria-label="Preview step {rank}"
        aria-pressed={@is_previewed}
        data-tip="Preview on the map"
        on.click={if @is_previewed { viewing.back_to_now() } else { viewing.preview(rank) }}
      >
        <Icon name={icons.eye}/>
      </button>
    </header>
    if step.work.size > 1 {
      <p class="together">
        <Icon name={icons.link}/>
        if step.only_helps_together() {
          "These only help together"
        } else {
          "These do more together"
        }
      </p>
    }
    for open in step.work key open.job {
      <JobRow open={open} is_useless_alone={step.useless_alone.has(open.job)}/>
    }
    if not step.relies_on.is_empty() {
      <p class="hint relies">"Counts on {prerequisites(step)}."</p>
    }
    <footer style.--share="{step.score() * 100 / max(best_score, 1)}%">
      <span>"{step.person_hours.with_commas()} person-hours"</span>
      <strong>"{step.score().with_commas()} per work hour"</strong>
    </footer>
  </article>
}

view JobRow(open: OpenJob, is_useless_alone: Bool) {
  <div class="job">
    <JobIcon job={open.job}/>
    <div>
      <strong>{words.job(state.board, open.job)}</strong>
      <small>
        {timing(open)} if is_useless_alone { ", no use alone" }
      </small>
    </div>
    <div class="actions"><SendButton job={open.job}/><JobButton job={open.job}/></div>
  </div>
}

fn timing(open: OpenJob) -> Text {
  run = open.run else return "{open.hours} h of work"
  is_dry = state.board.site(open.job.site()) is some(site) and not site.has_power(state.now)
  if is_dry { "{words.trips(run)}, the tank is dry" } else { words.trips(run) }
}

// Several of them may be in one step, which is named once.
fn prerequisites(step: Step) -> Text {
  words.listed(without_repeats(step.relies_on.map(support_name), name => name))
}

fn support_name(support: Support) -> Text {
  match support {
    :trucks(site) => "the truck to {words.site_name(state.board, site)}"
    :job(job) => match planning.listed.find_where(step => step.jobs().has(job)) {
      some(at) => "step {at + 1}"
      none => "the crew at {words.site_name(state.board, job.site())}"
    }
  }
}

view LeftOut() {
  live unranked = unranked_sites(state.present, planning.current)

  if @unranked.is_empty() { return }
  <h3>"Not ranked"</h3>
  for (site, reason) in @unranked key site.id {
    <p class="hint left-out"><strong>"{site.name}: "</strong>{explain(reason)}</p>
  }
}

table explain(reason: Reason) -> Str {
  :no_path              => "no chain of links leads to it from the main network."
  :serves_nobody        => "it serves nobody, and no site needs it as a relay."
  :relays_to_nobody_new => "it serves nobody, and the sites that need it as a relay would reach nobody new."
  :covered              => "its villages are reached without it."
}
