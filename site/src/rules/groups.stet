// Searches for the job, or the group of jobs, that adds the most service for each hour of work.
// Trying every group would take too long, so this tries each job, each site's cheapest routes, and
// bundles of routes that begin with the same job.
import ./hours { horizon }
import ./jobs { OpenJob, work_hours }
import ./liveness { gain }
import ./outlook { Outlook }
import ./repeats { without_repeats }
import ./routes { Router }

type Group { jobs: List<OpenJob>, gain: Int }

pub fn best_group(outlook: Outlook, allowed: [OpenJob]) -> List<OpenJob>? {
  claim if result is some(work) {
    work.all_distinct(open => open.job) and every open in work { allowed.has(open) }
  }

  // It gives up only when no job would help by itself.
  claim if result is none {
    every open in allowed {
      gain(outlook.board, outlook.started, [open.job], outlook.now) <= 0
    }
  }

  var candidates = Set<List<OpenJob>>()
  for open in allowed { candidates.add([open]) }

  // The cheapest route depends on the hour, since it may be slow to finish or short of fuel.
  router = Router(outlook, allowed)
  for hour in 1..horizon {
    for route in router.cheapest(hour) {
      if route is some(work) and not work.is_empty() { candidates.add(work) }
    }
  }

  var useful = List<Group>()
  prove every open in allowed { candidates.has([open]) }
  for work in candidates {
    invariant every open in allowed {
      if useful.is_empty() and not _rest.has([open]) {
        gain(outlook.board, outlook.started, [open.job], outlook.now) <= 0
      }
    }

    group = valued(outlook, work)
    prove every open in allowed {
      if work == [open] { work.map(it => it.job) == [open.job] }
    }

    if group.gain > 0 { useful.push(group) }
  }

  useful.sort_with(is_better)
  var bundles = bundled(outlook, useful)
  bundles.sort_with(is_better)
  best = trimmed(outlook, try bundles.first())

  // The search is too clever to be proved, so this is what keeps a job from being ranked twice.
  without_repeats(best.jobs.filter(open => allowed.has(open)), open => open.job)
}

// One long repair may pay best with several short ones behind it, each on a different route.
fn bundled(outlook: Outlook, best_first: [Group]) -> List<Group> {
  claim result.is_empty() == best_first.is_empty()

  var by_first_job = Map<OpenJob, Group>()
  for group in best_first {
    edit bundle = by_first_job.get_or_insert(group.jobs[0], group)
    extra = group.jobs.filter(open => not bundle.jobs.has(open))
    if extra.is_empty() { continue }
    larger = valued(outlook, copy bundle.jobs + extra)
    if is_better(larger, bundle) { bundle = larger }
  }

  by_first_job.values()
}

// Drops each job that the group does better without.
fn trimmed(outlook: Outlook, group: Group) -> Group {
  for dropped in group.jobs {
    smaller = valued(outlook, group.jobs.filter(open => open != dropped))
    if smaller.gain > 0 and is_better(smaller, group) { return trimmed(outlook, smaller) }
  }

  group
}

fn valued(outlook: Outlook, work: [OpenJob]) -> Group {
  Group { jobs: work, gain: outlook.gain_from(work.map(open => open.job)) }
}

// Compares the gain for each hour of work. In a tie, less work is better.
fn is_better(a: Group, b: Group) -> Bool {
  (a_hours, b_hours) = (work_hours(a.jobs), work_hours(b.jobs))
  (a.gain * b_hours, b_hours) > (b.gain * a_hours, a_hours)
}
