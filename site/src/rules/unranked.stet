// Why a damaged site has no place in the ranking.
import ./hours { between, horizon, no_hours }
import ./jobs { open_jobs }
import ./network { Feed, Node }
import ./outlook { Outlook }
import ./plan { Plan }
import ./sites { Site }

pub type Reason = no_path | short_of_fuel | serves_nobody | covered

// The reasons hold only for a plan that has no more steps to come.
pub fn unranked_sites(present: Outlook, plan: Plan) -> List<(Site, Reason)> {
  // No damaged site is dropped without a word.
  claim result.map(entry => entry.0) == present.board.sites.filter(site => {
    site.stage != :repaired and not plan.jobs_through(plan.steps.size).has(:repair(site.id))
  })

  board = present.board
  planned = plan.jobs_through(plan.steps.size)
  with_every_job = present.with_jobs(open_jobs(board, present.now).map(open => open.job))
  if_flawless = network.live_hours(present.nodes.map(flawless))

  var found = List<(Site, Reason)>()
  for at, site in board.sites {
    if site.stage == :repaired or planned.has(:repair(site.id)) { continue }
    (is_linked, can_be_live) = (if_flawless[at] != no_hours, with_every_job.live[at] != no_hours)
    found.push((site, reason(is_linked, can_be_live, board.people_under(site))))
  }

  found
}

table reason(is_linked: Bool, can_be_live: Bool, people: Int) -> Reason {
  false | _     | _ => :no_path
  true  | false | _ => :short_of_fuel
  true  | true  | 0 => :serves_nobody
  true  | true  | _ => :covered
}

fn flawless(node: Node) -> Node {
  works = between(0, horizon)
  Node { ..node, works, feeds: node.feeds.map(feed => Feed { ..feed, works }) }
}
