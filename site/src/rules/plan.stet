// Ranks the repairs and fuel trips. Each step is credited only with what it adds to the steps above
// it and to the work that's under way, so nobody is counted twice.
import ./agenda { Agenda }
import ./board { Board }
import ./bookings { counted_on }
import ./jobs { Job, open_jobs }
import ./liveness { gain, service }
import ./outlook { Outlook }
import ./plan_spec { has_crew, is_credited_fairly, planned }
import ./ranker { Ranker }
import ./steps { Step, describe }

// The first steps for one board at one time. The work that's `under_way` has the teams that are out
// as booked, and all the crews' jobs as started, so one that has no team counts as starting now.
pub type Plan {
  pub readonly board: Frozen<Board>,
  pub readonly under_way: Agenda,
  pub readonly steps: List<Step> = [],
  pub readonly ranker: Ranker,
}
  // The ranker carries on from the last step.
  claim @ranker.outlook.board == @board
    and @ranker.outlook.agenda.as_spec() == planned(@under_way, @steps)
  claim @ranker.is_blocked or every step in @steps { not step.is_blocked }
  // The teams that are out are counted on, and the crews' jobs aren't ranked again.
  claim @under_way.booked == counted_on(@board, @under_way.now)
  claim every job: Job { @under_way.started.has(job) == has_crew(@board, job) }
  claim planned(@under_way, @steps).started.all_distinct(job => job)
  // A step's person-hours are what it adds to the steps above it and to the work under way.
  claim is_credited_fairly(@board, @under_way, @steps)
  // So nobody is counted twice: together, the steps promise just what doing them all would give.
  claim @steps.sum(step => step.person_hours)
    == service(@board, planned(@under_way, @steps)) - service(@board, @under_way.as_spec())
  // Only real jobs are ranked, with their real hours, and those that have to wait come last.
  claim every step in @steps {
    every open in step.work { open_jobs(@board, @under_way.now).has(open) }
  }
  claim every later in 1..@steps.size {
    @steps[later].is_blocked or not @steps[later - 1].is_blocked
  }
  // A ranking that says it's complete leaves out no job that would add service by itself.
  claim if @ranker.next is none {
    every open in open_jobs(@board, @under_way.now) {
      spec ranked = planned(@under_way, @steps)
      ranked.started.has(open.job) or gain(@board, ranked, [open.job]) <= 0
    }
  }

pub fn make_plan(present: Outlook, max_steps: Int) -> Plan {
  claim result.ranker.is_for(present)
  claim if result.has_more() { result.steps.size >= max_steps }

  (board, now) = (present.board, present.now())
  under_way = Agenda { now, booked: counted_on(board, now), started: crew_work(board) }
  ranker = Ranker(present.with_only(under_way.booked).with_jobs(under_way.started))
  var plan = Plan { board, under_way, ranker }
  while plan.rank_next(present, max_steps) {}

  plan
}

pub fn Plan.has_more(self) -> Bool { @ranker.next is not none }

// Adds the next step, with its figures. Returns false once there's none, or there are enough.
pub fn Plan.rank_next(edit self, present: Outlook, max_steps: Int) -> Bool {
  require present.agenda.is_empty() and @ranker.is_for(present)
  claim @ranker.is_for(present)
  claim if not result and @has_more() { @steps.size >= max_steps }

  if @steps.size >= max_steps { return false }
  step = describe(present, @ranker.outlook, @ranker.next else return false, @ranker.is_blocked)
  spec earlier = planned(@under_way, @steps).started
  spec added = step.jobs()
  prove (earlier + added).all_distinct(job => job)
  @ranker.advance()
  @steps.push(step)
  prove planned(@under_way, @steps).started == earlier + added
  true
}

// The jobs that are under way, and those of the first `count` steps.
pub fn Plan.jobs_through(self, count: Size) -> List<Job> {
  claim result == planned(@under_way, @steps[..min(count, @steps.size)]).started

  @under_way.started + @steps[..min(count, @steps.size)].flat_map(step => step.jobs())
}

// The plan's steps, and then those of an older ranking whose jobs are all still to be ranked.
pub fn Plan.followed_by(self, older: [Step]) -> List<Step> {
  ranked = Set.of(@jobs_through(@steps.size))
  unranked = Set.of(
    open_jobs(@board, @under_way.now).map(open => open.job).filter(job => not ranked.has(job))
  )
  copy @steps + older.filter(step => step.jobs().all(job => unranked.has(job)))
}

// What the work under way and the first `count` steps would give.
pub fn Plan.outlook_through(self, present: Outlook, count: Size) -> Outlook {
  present.with_only(@under_way.booked).with_jobs(@jobs_through(count))
}

fn crew_work(board: Board) -> List<Job> {
  claim every job: Job { result.has(job) == has_crew(board, job) }
  claim result.all_distinct(job => job)

  var found = board.sites.filter(site => site.stage == :assigned).map(site => Job.repair(site.id))
  for at, team in board.teams {
    invariant every job: Job {
      found.has(job)
        == if job is :mend(_, _) {
          board.teams[..at].any(other => other.is_on(job))
        } else {
          has_crew(board, job)
        }
    }

    if team.errand is some(errand) and errand.job is :mend(_, _) { found.push(errand.job) }
  }

  found
}
