// Searches for the job, or the group of jobs, that adds the most service for each hour of work.
// Trying every group would take too long, so this tries each job, each site's cheapest routes, and
// bundles of routes that begin with the same job.
import ./gains { Gains }
import ./hours { horizon }
import ./jobs { OpenJob, work_hours }
import ./liveness { gain }
import ./outlook { Outlook }
import ./repeats { without_repeats }
import ./routes { Route, Router }

type Group { jobs: List<OpenJob>, gain: Int }

pub fn best_group(outlook: Outlook, allowed: [OpenJob]) -> List<OpenJob>? {
  claim if result is some(work) {
    work.all_distinct(open => open.job) and every open in work { allowed.has(open) }
  }

  // It gives up only when no job would help by itself.
  claim if result is none {
    every open in allowed {
      gain(outlook.board, outlook.agenda.as_spec(), [open.job]) <= 0
    }
  }

  var candidates = Set<List<OpenJob>>()
  for open in allowed { candidates.add([open]) }

  // The cheapest route depends on the hour, since it may be slow to finish or short of fuel.
  router = Router(outlook, allowed)
  var earlier = List<Route?>()
  for hour in 1..horizon {
    routes = router.cheapest(hour)
    for at, route in routes {
      // Most stay as they were, and it's quicker to see that than to find them in the set.
      if hour > 1 and route == earlier[at] { continue }
      if route is some(work) and not work.is_empty() { candidates.add(work) }
    }

    earlier = routes
  }

  gains = Gains(outlook)
  var useful = List<Group>()
  for work in candidates {
    group = valued(gains, work)
    if group.gain > 0 { useful.push(group) }
  }

  useful.sort_with(is_better)
  var bundles = bundled(gains, useful)
  bundles.sort_with(is_better)

  // The search's quick sums aren't proved, so it's the proved one that ends the ranking.
  first =
    bundles.first() else return [try allowed.first_where(open => outlook.gain_from([open.job]) > 0)]

  best = trimmed(gains, first)

  // The search is too clever to be proved, so this is what keeps a job from being ranked twice.
  without_repeats(best.jobs.filter(open => allowed.has(open)), open => open.job)
}

// One long repair may pay best with several short ones behind it, each on a different route.
fn bundled(gains: Gains, best_first: [Group]) -> List<Group> {
  claim result.is_empty() == best_first.is_empty()

  var by_first_job = Map<OpenJob, Group>()
  for group in best_first {
    edit bundle = by_first_job.get_or_insert(group.jobs[0], group)
    extra = group.jobs.filter(open => not bundle.jobs.has(open))

    // If either holds the other, together they're no better than the bundle is already.
    if extra.is_empty() or bundle.jobs.size + extra.size == group.jobs.size { continue }
    larger = valued(gains, copy bundle.jobs + extra)
    if is_better(larger, bundle) { bundle = larger }
  }

  by_first_job.values()
}

// Drops each job that the group does better without.
fn trimmed(gains: Gains, group: Group) -> Group {
  for dropped in group.jobs {
    smaller = valued(gains, group.jobs.filter(open => open != dropped))
    if smaller.gain > 0 and is_better(smaller, group) { return trimmed(gains, smaller) }
  }

  group
}

fn valued(gains: Gains, work: [OpenJob]) -> Group {
  Group { jobs: work, gain: gains.from(work.map(open => open.job)) }
}

// Compares the gain for each hour of work. In a tie, less work is better.
fn is_better(a: Group, b: Group) -> Bool {
  (a_hours, b_hours) = (work_hours(a.jobs), work_hours(b.jobs))
  (a.gain * b_hours, b_hours) > (b.gain * a_hours, a_hours)
}
