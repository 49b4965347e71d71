// Ranks the repairs and fuel trips. Each step is credited only with what it adds to the steps above
// it and to the repairs that already have crews, so nobody is counted twice.
import ./board { Board }
import ./groups { best_group }
import ./hours { Hours, no_hours }
import ./jobs { Job, OpenJob, open_jobs, work_hours }
import ./outlook { Outlook }
import ./sites { Site }

pub data Step {
  work: List<OpenJob>,
  person_hours: Int,
  people_restored: Int,      // These would have had no signal at all.
  people_kept: Int,          // These would have had it for fewer hours.
  useless_alone: List<Job>,  // Those of its jobs that would add nothing without the others.
  relies_on: List<Job>,      // The earlier jobs without which it would add less.
  is_blocked: Bool,          // Whether it has to wait for a site that's unreachable.
} where person_hours > 0 and (is_blocked or work.all(open => not open.is_blocked))

pub fn Step.jobs(self) -> List<Job> { @work.map(open => open.job) }

pub fn Step.only_helps_together(self) -> Bool { @useless_alone.size == @work.size }

// The person-hours for each hour of work, by which steps are chosen.
pub fn Step.score(self) -> Int { @person_hours / work_hours(@work) }

pub data Plan { under_way: List<Job>, steps: List<Step>, has_more: Bool }

pub fn make_plan(present: Outlook, max_steps: Int) -> Plan {
  under_way =
    present.board.sites.filter(site => site.stage == :assigned).map(site => Job.repair(site.id))
  all_jobs = open_jobs(present.board, present.now)
  var outlook = present.with_jobs(under_way), steps = List<Step>()

  // Everything that can be done today comes before anything that has to wait for a road.
  for is_blocked in [false, true] {
    loop {
      allowed = all_jobs.filter(
        open => not outlook.started.has(open.job) and (is_blocked or not open.is_blocked)
      )
      work = best_group(outlook, allowed) else break
      if steps.size >= max_steps { return Plan { under_way, steps, has_more: true } }
      step = describe(present, outlook, work, is_blocked)
      outlook = outlook.with_jobs(step.jobs())
      steps.push(step)
    }
  }

  Plan { under_way, steps, has_more: false }
}

// The jobs that are under way, and those of the first `count` steps.
pub fn Plan.jobs_through(self, count: Size) -> List<Job> {
  @under_way + @steps[..min(count, @steps.size)].flat_map(step => step.jobs())
}

fn describe(present: Outlook, before: Outlook, work: [OpenJob], is_blocked: Bool) -> Step {
  chosen = work.map(open => open.job)
  after = before.with_jobs(chosen)
  person_hours = before.gain_from(chosen)
  var people_restored = 0, people_kept = 0
  for village in present.board.villages {
    had = before.coverage.hours(village.id)
    if after.coverage.hours(village.id) == had { continue }
    if had == no_hours { people_restored += village.people } else { people_kept += village.people }
  }

  relies_on = before.started.filter(earlier => {
    present.with_jobs(before.started.filter(job => job != earlier)).gain_from(chosen) < person_hours
  })

  useless_alone = chosen.filter(job => before.gain_from([job]) == 0)
  Step { work, person_hours, people_restored, people_kept, useless_alone, relies_on, is_blocked }
}
