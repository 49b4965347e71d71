// Ranks the repairs and fuel trips. Each step is credited only with what it adds to the steps above
// it and to the work that's under way, so nobody is counted twice.
import ./agenda { Agenda }
import ./board { Board }
import ./bookings { counted_on }
import ./groups { best_group }
import ./jobs { Job, open_jobs }
import ./liveness { gain, service }
import ./outlook { Outlook }
import ./plan_spec { has_crew, is_credited_fairly, planned }
import ./steps { Step, describe }

// The first steps for one board at one time. The work that's `under_way` has the teams that are out
// as booked, and all the crews' jobs as started, so one that has no team counts as starting now.
pub type Plan {
  pub readonly board: Frozen<Board>,
  pub readonly under_way: Agenda,
  pub readonly steps: List<Step> = [],
  pub readonly has_more: Bool = true,
}
  // The teams that are out are counted on, and the crews' jobs aren't ranked again.
  claim @under_way.booked == counted_on(@board, @under_way.now)
  claim every job: Job { @under_way.started.has(job) == has_crew(@board, job) }
  claim planned(@under_way, @steps).started.all_distinct(job => job)
  // A step's person-hours are what it adds to the steps above it and to the work under way.
  claim is_credited_fairly(@board, @under_way, @steps)
  // So nobody is counted twice: together, the steps promise just what doing them all would give.
  claim @steps.sum(step => step.person_hours)
    == service(@board, planned(@under_way, @steps)) - service(@board, @under_way.as_spec())
  // Only real jobs are ranked, with their real hours, and those that have to wait come last.
  claim every step in @steps {
    every open in step.work { open_jobs(@board, @under_way.now).has(open) }
  }
  claim every later in 1..@steps.size {
    @steps[later].is_blocked or not @steps[later - 1].is_blocked
  }
  // A ranking that says it's complete leaves out no job that would add service by itself.
  claim if not @has_more {
    every open in open_jobs(@board, @under_way.now) {
      spec ranked = planned(@under_way, @steps)
      ranked.started.has(open.job) or gain(@board, ranked, [open.job]) <= 0
    }
  }

pub fn make_plan(present: Outlook, max_steps: Int) -> Plan {
  claim result.is_for(present)
  claim if result.has_more { result.steps.size >= max_steps }

  (board, now) = (present.board, present.now())
  under_way = Agenda { now, booked: counted_on(board, now), started: crew_work(board) }
  Plan { board, under_way }.extended(present, max_steps)
}

pub fn Plan.is_for(self, present: Outlook) -> Bool {
  @under_way.now == present.now() and @board == present.board
}

// Carries the ranking on from where it was cut short.
pub fn Plan.extended(self, present: Outlook, max_steps: Int) -> Plan {
  require present.agenda.is_empty() and @is_for(present)
  claim result.is_for(present)
  claim if result.has_more { result.steps.size >= max_steps }

  (board, under_way) = (present.board, copy @under_way)
  all_jobs = open_jobs(board, under_way.now)
  var outlook = @outlook_through(present, @steps.size), steps = copy @steps

  // Everything that can be done today comes before anything that has to wait for a road.
  var is_blocked = steps.any(step => step.is_blocked)
  loop {
    invariant outlook.board == board and outlook.agenda.as_spec() == planned(under_way, steps)
    invariant outlook.agenda.started.all_distinct(job => job)
    invariant steps.sum(step => step.person_hours)
      == service(board, outlook.agenda.as_spec()) - service(board, under_way.as_spec())
    invariant every step in steps { is_blocked or not step.is_blocked }

    allowed = all_jobs.filter(
      open => not outlook.agenda.started.has(open.job) and (is_blocked or not open.is_blocked)
    )
    work = best_group(outlook, allowed) else {
      if is_blocked { return Plan { board, under_way, steps, has_more: false } }
      is_blocked = true
      continue
    }

    if steps.size >= max_steps { return Plan { board, under_way, steps, has_more: true } }
    step = describe(present, outlook, work, is_blocked)
    outlook = outlook.with_jobs(step.jobs())
    steps.push(step)
  }
}

// The jobs that are under way, and those of the first `count` steps.
pub fn Plan.jobs_through(self, count: Size) -> List<Job> {
  claim result == planned(@under_way, @steps[..min(count, @steps.size)]).started

  @under_way.started + @steps[..min(count, @steps.size)].flat_map(step => step.jobs())
}

// The plan's steps, and then those of an older ranking whose jobs are all still to be ranked.
pub fn Plan.followed_by(self, older: [Step]) -> List<Step> {
  ranked = Set.of(@jobs_through(@steps.size))
  unranked = Set.of(
    open_jobs(@board, @under_way.now).map(open => open.job).filter(job => not ranked.has(job))
  )
  copy @steps + older.filter(step => step.jobs().all(job => unranked.has(job)))
}

// The jobs of the steps that are ready, in the order that the schedule places them.
pub fn Plan.ready_jobs(self) -> List<Job> {
  @steps.filter(step => not step.is_blocked).flat_map(step => fuel_last(step.jobs()))
}

pub fn fuel_last(jobs: [Job]) -> List<Job> {
  jobs.filter(job => job is not :refuel(_)) + jobs.filter(job => job is :refuel(_))
}

// What the work under way and the first `count` steps would give.
pub fn Plan.outlook_through(self, present: Outlook, count: Size) -> Outlook {
  present.with_only(@under_way.booked).with_jobs(@jobs_through(count))
}

fn crew_work(board: Board) -> List<Job> {
  claim every job: Job { result.has(job) == has_crew(board, job) }
  claim result.all_distinct(job => job)

  var found = board.sites.filter(site => site.stage == :assigned).map(site => Job.repair(site.id))
  for at, team in board.teams {
    invariant every job: Job {
      found.has(job)
        == if job is :mend(_, _) {
          board.teams[..at].any(other => other.is_on(job))
        } else {
          has_crew(board, job)
        }
    }

    if team.errand is some(errand) and errand.job is :mend(_, _) { found.push(errand.job) }
  }

  found
}
