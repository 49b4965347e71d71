// Chooses the ranking's steps, one after another. It works out none of their figures, so it's the
// quick way to their order.
import ./groups { best_group }
import ./jobs { Job, OpenJob, open_jobs }
import ./liveness { gain }
import ./outlook { Outlook }

pub type Ranker {
  pub readonly outlook: Outlook,  // This counts on all that comes before the next step.
  pub readonly next: List<OpenJob>?,
  pub readonly is_blocked: Bool,       // Whether the next step has to wait for an unreachable site.
  pub readonly ready_jobs: List<Job>,  // Those of the ready steps so far, in the schedule's order.
  all_jobs: List<OpenJob>,
}
  claim @all_jobs == open_jobs(@outlook.board, @outlook.now())
  // The next step has only real jobs, and none that has been counted on already.
  claim if @next is some(work) {
    work.all_distinct(open => open.job) and every open in work {
      @all_jobs.has(open) and not @outlook.agenda.started.has(open.job)
    }
  }
  // The steps run out only when no job would help by itself.
  claim if @next is none {
    every open in @all_jobs {
      @outlook.agenda.started.has(open.job)
        or gain(@outlook.board, @outlook.agenda.as_spec(), [open.job]) <= 0
    }
  }

pub fn Ranker.new(take under_way: Outlook) -> Ranker {
  claim result.outlook == under_way

  all_jobs = open_jobs(under_way.board, under_way.now())
  (next, is_blocked) = choose(under_way, all_jobs, false)
  Ranker { outlook: under_way, next, is_blocked, ready_jobs: [], all_jobs }
}

// Whether it was made for this board at this minute.
pub fn Ranker.is_for(self, present: Outlook) -> Bool {
  @outlook.now() == present.now() and @outlook.board == present.board
}

// Counts on the next step, and chooses the one after it.
pub fn Ranker.advance(edit self) {
  // A step that's ready never comes after one that has to wait.
  claim @is_blocked or not old @is_blocked
  claim @outlook.board == old @outlook.board
  claim if old @next is some(work) {
    @outlook.agenda.as_spec()
      == (old @outlook).agenda.as_spec().with_jobs(work.map(open => open.job))
  }

  chosen = (@next else return).map(open => open.job)
  if not @is_blocked { @ready_jobs += fuel_last(chosen) }
  @outlook = @outlook.with_jobs(chosen)
  (@next, @is_blocked) = choose(@outlook, @all_jobs, @is_blocked)
}

// Returns false once no step that's ready is left.
pub fn Ranker.rank_next_ready(edit self) -> Bool {
  if @next is none or @is_blocked { return false }
  @advance()
  true
}

// The best step, and whether it's blocked. Everything that can be done today comes before anything
// that has to wait for a road.
fn choose(outlook: Outlook, all_jobs: [OpenJob], is_blocked: Bool) -> (List<OpenJob>?, Bool) {
  left = all_jobs.filter(open => not outlook.agenda.started.has(open.job))
  if not is_blocked
      and best_group(outlook, left.filter(open => not open.is_blocked)) is some(work) {
    return (work, false)
  }

  (best_group(outlook, left), true)
}

fn fuel_last(jobs: [Job]) -> List<Job> {
  jobs.filter(job => job is not :refuel(_)) + jobs.filter(job => job is :refuel(_))
}
