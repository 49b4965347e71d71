// Ranks the repairs and fuel trips. Each step is credited only with what it adds to the steps above
// it and to the work that's under way, so nobody is counted twice.
import ./agenda { Agenda, SpecAgenda }
import ./board { Board }
import ./bookings { counted_on }
import ./gains { Gains }
import ./groups { best_group }
import ./hours { Hours, horizon, no_hours }
import ./jobs { Job, OpenJob, open_jobs, work_hours }
import ./liveness { gain, service, will_have_signal }
import ./network
import ./outlook { Outlook }
import ./repeats { without_repeats }
import ./sites { SiteId, Village, VillageId }

pub data Step {
  work: List<OpenJob>,
  person_hours: Int,
  people_restored: Int,  // These would have had no signal at all.
  people_sooner: Int,  // These would have waited longer for it.
  people_kept: Int,  // These would have had it just as soon, but for fewer hours.
  useless_alone: List<Job>,  // Those of its jobs that would add nothing without the others.
  relies_on: List<Job>,  // The earlier jobs without which it would add less.
  relies_on_trucks: List<SiteId> = [],  // Likewise, the sites that trucks have been sent to.
  is_blocked: Bool,  // Whether it has to wait for a site that's unreachable.
} where person_hours > 0 and (is_blocked or work.all(open => not open.is_blocked))

pub fn Step.jobs(self) -> List<Job> { @work.map(open => open.job) }

pub fn Step.only_helps_together(self) -> Bool { @useless_alone.size == @work.size }

// The person-hours for each hour of work, by which steps are chosen.
pub fn Step.score(self) -> Int { @person_hours / work_hours(@work) }

// The first steps for one board at one time. The work that's `under_way` has the teams that are out
// as booked, and all the crews' jobs as started, so one that has no team counts as starting now.
pub type Plan {
  pub readonly board: Frozen<Board>,
  pub readonly under_way: Agenda,
  pub readonly steps: List<Step> = [],
  pub readonly has_more: Bool = true,
}
  // The teams that are out are counted on, and the crews' jobs aren't ranked again.
  claim @under_way.booked == counted_on(@board, @under_way.now)
  claim every job: Job { @under_way.started.has(job) == has_crew(@board, job) }
  claim planned(@under_way, @steps).started.all_distinct(job => job)
  // A step's person-hours are what it adds to the steps above it and to the work under way.
  claim is_credited_fairly(@board, @under_way, @steps)
  // So nobody is counted twice: together, the steps promise just what doing them all would give.
  claim @steps.sum(step => step.person_hours)
    == service(@board, planned(@under_way, @steps)) - service(@board, @under_way.as_spec())
  // Only real jobs are ranked, with their real hours, and those that have to wait come last.
  claim every step in @steps {
    every open in step.work { open_jobs(@board, @under_way.now).has(open) }
  }
  claim every later in 1..@steps.size {
    @steps[later].is_blocked or not @steps[later - 1].is_blocked
  }
  // A ranking that says it's complete leaves out no job that would add service by itself.
  claim if not @has_more {
    every open in open_jobs(@board, @under_way.now) {
      spec ranked = planned(@under_way, @steps)
      ranked.started.has(open.job) or gain(@board, ranked, [open.job]) <= 0
    }
  }

pub fn make_plan(present: Outlook, max_steps: Int) -> Plan {
  claim result.is_for(present)
  claim if result.has_more { result.steps.size >= max_steps }

  (board, now) = (present.board, present.now())
  under_way = Agenda { now, booked: counted_on(board, now), started: crew_work(board) }
  Plan { board, under_way }.extended(present, max_steps)
}

pub fn Plan.is_for(self, present: Outlook) -> Bool {
  @under_way.now == present.now() and @board == present.board
}

// Carries the ranking on from where it was cut short.
pub fn Plan.extended(self, present: Outlook, max_steps: Int) -> Plan {
  require present.agenda.is_empty() and @is_for(present)
  claim result.is_for(present)
  claim if result.has_more { result.steps.size >= max_steps }

  (board, under_way) = (present.board, copy @under_way)
  all_jobs = open_jobs(board, under_way.now)
  var outlook = @outlook_through(present, @steps.size), steps = copy @steps

  // Everything that can be done today comes before anything that has to wait for a road.
  var is_blocked = steps.any(step => step.is_blocked)
  loop {
    invariant outlook.board == board and outlook.agenda.as_spec() == planned(under_way, steps)
    invariant outlook.agenda.started.all_distinct(job => job)
    invariant steps.sum(step => step.person_hours)
      == service(board, outlook.agenda.as_spec()) - service(board, under_way.as_spec())
    invariant every step in steps { is_blocked or not step.is_blocked }

    allowed = all_jobs.filter(
      open => not outlook.agenda.started.has(open.job) and (is_blocked or not open.is_blocked)
    )
    work = best_group(outlook, allowed) else {
      if is_blocked { return Plan { board, under_way, steps, has_more: false } }
      is_blocked = true
      continue
    }

    if steps.size >= max_steps { return Plan { board, under_way, steps, has_more: true } }
    step = describe(present, outlook, work, is_blocked)
    outlook = outlook.with_jobs(step.jobs())
    steps.push(step)
  }
}

spec fn has_crew(board: Board, job: Job) -> Bool {
  match job {
    :repair(id) => any site in board.sites { site.id == id and site.stage == :assigned }
    :mend(_, _) => any team in board.teams { team.is_on(job) }
    :refuel(_) => false
  }
}

fn crew_work(board: Board) -> List<Job> {
  claim every job: Job { result.has(job) == has_crew(board, job) }
  claim result.all_distinct(job => job)

  var found = board.sites.filter(site => site.stage == :assigned).map(site => Job.repair(site.id))
  for at, team in board.teams {
    invariant every job: Job {
      found.has(job)
        == if job is :mend(_, _) {
          board.teams[..at].any(other => other.is_on(job))
        } else {
          has_crew(board, job)
        }
    }

    if team.errand is some(errand) and errand.job is :mend(_, _) { found.push(errand.job) }
  }

  found
}

// The work that's under way, and then the steps' jobs.
spec fn planned(under_way: Agenda, steps: [Step]) -> SpecAgenda {
  under_way.as_spec().with_jobs(steps.flat_map(step => step.work.map(open => open.job)))
}

spec fn is_credited_fairly(board: Board, under_way: Agenda, steps: [Step]) -> Bool {
  opaque

  every at, step in steps { describes_gain(step, board, planned(under_way, steps[..at])) }
}

spec fn describes_gain(step: Step, board: Board, before: SpecAgenda) -> Bool {
  chosen = step.work.map(open => open.job)
  after = before.with_jobs(chosen)
  step.person_hours == gain(board, before, chosen)
    and (every job in chosen {
      step.useless_alone.has(job) == (gain(board, before, [job]) == 0)
    })
    and step.people_restored == board.villages.sum(it => restored(it, board, before, after))
    and step.people_sooner == board.villages.sum(it => hastened(it, board, before, after))
    and step.people_kept == board.villages.sum(it => kept(it, board, before, after))
}

spec fn restored(village: Village, board: Board, before: SpecAgenda, after: SpecAgenda) -> Int {
  if not is_helped(village.id, board, before, after) { return 0 }
  if is_dark(village.id, board, before) { village.people } else { 0 }
}

spec fn hastened(village: Village, board: Board, before: SpecAgenda, after: SpecAgenda) -> Int {
  if not is_reached_first(village.id, board, before, after) { return 0 }
  if is_dark(village.id, board, before) { 0 } else { village.people }
}

spec fn kept(village: Village, board: Board, before: SpecAgenda, after: SpecAgenda) -> Int {
  if not is_helped(village.id, board, before, after) { return 0 }
  if is_reached_first(village.id, board, before, after) { 0 } else { village.people }
}

// Whether a village now gets signal before it would have had any. Such a village isn't being kept
// connected.
spec fn is_reached_first(
  village: VillageId,
  board: Board,
  before: SpecAgenda,
  after: SpecAgenda,
) -> Bool {
  any hour in 0..horizon {
    will_have_signal(board, after, village, hour)
      and every sooner in 0..=hour { not will_have_signal(board, before, village, sooner) }
  }
}

// Whether the hours in which a village has signal change.
spec fn is_helped(village: VillageId, board: Board, before: SpecAgenda, after: SpecAgenda) -> Bool {
  any hour in 0..horizon {
    will_have_signal(board, after, village, hour) != will_have_signal(board, before, village, hour)
  }
}

spec fn is_dark(village: VillageId, board: Board, agenda: SpecAgenda) -> Bool {
  every hour in 0..horizon { not will_have_signal(board, agenda, village, hour) }
}

// The jobs that are under way, and those of the first `count` steps.
pub fn Plan.jobs_through(self, count: Size) -> List<Job> {
  claim result == planned(@under_way, @steps[..min(count, @steps.size)]).started

  @under_way.started + @steps[..min(count, @steps.size)].flat_map(step => step.jobs())
}

// The plan's steps, and then those of an older ranking whose jobs are all still to be ranked.
pub fn Plan.followed_by(self, older: [Step]) -> List<Step> {
  ranked = Set.of(@jobs_through(@steps.size))
  unranked = Set.of(
    open_jobs(@board, @under_way.now).map(open => open.job).filter(job => not ranked.has(job))
  )
  copy @steps + older.filter(step => step.jobs().all(job => unranked.has(job)))
}

// The jobs of the steps that are ready, in the order that the schedule places them.
pub fn Plan.ready_jobs(self) -> List<Job> {
  @steps.filter(step => not step.is_blocked).flat_map(step => fuel_last(step.jobs()))
}

pub fn fuel_last(jobs: [Job]) -> List<Job> {
  jobs.filter(job => job is not :refuel(_)) + jobs.filter(job => job is :refuel(_))
}

// What the work under way and the first `count` steps would give.
pub fn Plan.outlook_through(self, present: Outlook, count: Size) -> Outlook {
  present.with_only(@under_way.booked).with_jobs(@jobs_through(count))
}

fn describe(present: Outlook, before: Outlook, work: [OpenJob], is_blocked: Bool) -> Step {
  claim result.work == work and result.is_blocked == is_blocked
  claim describes_gain(result, before.board, before.agenda.as_spec())

  chosen = work.map(open => open.job)
  after = before.with_jobs(chosen)
  person_hours = before.gain_from(chosen)
  var people_restored = 0, people_sooner = 0, people_kept = 0
  for at, village in before.board.villages {
    spec done = before.board.villages[..at]

    invariant people_restored
      == done.sum(it => restored(it, before.board, before.agenda.as_spec(), after.agenda.as_spec()))
    invariant people_sooner
      == done.sum(it => hastened(it, before.board, before.agenda.as_spec(), after.agenda.as_spec()))
    invariant people_kept
      == done.sum(it => kept(it, before.board, before.agenda.as_spec(), after.agenda.as_spec()))

    had = before.signal_hours(village)
    has = after.signal_hours(village)
    proof hours.same_hours(has, had)
    proof hours.same_hours(had, no_hours)
    is_first = has.starts_before(had)
    prove is_first
      == is_reached_first(village.id, before.board, before.agenda.as_spec(), after.agenda.as_spec())
    if has == had { continue }
    if had == no_hours {
      people_restored += village.people
    } else if is_first {
      people_sooner += village.people
    } else {
      people_kept += village.people
    }
  }

  (gains, carriers) = (Gains(present), carriers_of_new_signal(before, after))
  relies_on = before.agenda.started.filter(earlier => {
    if not carriers.has(earlier.site()) { return false }

    // A site's refueling job is apart from the trips that have been sent there.
    booked = before.agenda.booked.filter(sent => sent.job != earlier or earlier is :refuel(_))
    started = before.agenda.started.filter(job => job != earlier)
    gain_after(gains, Agenda { now: before.now(), booked, started }, chosen) < person_hours
  })

  trips = before.agenda.booked.filter(sent => sent.job is :refuel(_)).map(sent => sent.job.site())
  relies_on_trucks = without_repeats(trips, site => site).filter(site => {
    if not carriers.has(site) { return false }
    booked = before.agenda.booked.filter(sent => sent.job != :refuel(site))
    gain_after(gains, Agenda { ..copy before.agenda, booked }, chosen) < person_hours
  })

  useless_alone = chosen.filter(job => before.gain_from([job]) == 0)
  Step {
    work,
    person_hours,
    people_restored,
    people_sooner,
    people_kept,
    useless_alone,
    relies_on,
    relies_on_trucks,
    is_blocked,
  }
}

// A step can count only on work at these sites, so the rest of a long ranking needn't be tried.
fn carriers_of_new_signal(before: Outlook, after: Outlook) -> Set<SiteId> {
  var helped = List<Size>()
  for at, live in after.live {
    if live != before.live[at] { helped.push(at) }
  }

  var carriers = Set<SiteId>()
  for at in network.upstream(after.nodes, helped) { carriers.add(after.board.sites[at].id) }
  carriers
}

fn gain_after(gains: Gains, agenda: Agenda, chosen: [Job]) -> Int {
  gains.from_all(agenda.with_more(started: chosen)) - gains.from_all(agenda)
}
