// Carries a ranking on to its last ready step, a step at a time. The schedule needs only the order
// of the jobs, so this skips the figures that the page gives for each step.
import ./groups { best_group }
import ./jobs { Job, OpenJob, open_jobs }
import ./outlook { Outlook }
import ./plan { Plan, fuel_last }

// `jobs` are in the order that the schedule places them, beginning with the plan's own.
pub type Backlog { outlook: Outlook, ready: List<OpenJob>, pub readonly jobs: List<Job> }

pub fn Backlog.new(present: Outlook, plan: Plan) -> Backlog {
  Backlog {
    outlook: plan.outlook_through(present, plan.steps.count(step => not step.is_blocked)),
    ready: open_jobs(present.board, present.now()).filter(open => not open.is_blocked),
    jobs: plan.ready_jobs(),
  }
}

// Returns false once there's no step left.
pub fn Backlog.rank_next(edit self) -> Bool {
  allowed = @ready.filter(open => not @outlook.agenda.started.has(open.job))
  work = best_group(@outlook, allowed) else return false
  chosen = work.map(open => open.job)
  @outlook = @outlook.with_jobs(chosen)
  @jobs += fuel_last(chosen)
  true
}

pub fn all_ready_jobs(present: Outlook, plan: Plan) -> List<Job> {
  var backlog = Backlog(present, plan)
  while backlog.rank_next() {}
  backlog.jobs
}
