// Why a damaged site has no place in the ranking.
import ./coverage { Coverage }
import ./hours { between, horizon, no_hours }
import ./jobs { open_jobs }
import ./network { Feed, Node }
import ./outlook { Outlook }
import ./plan { Plan }
import ./sites { Site }

pub type Reason = no_path | short_of_fuel | serves_nobody | covered

// The reasons hold only for a plan that has no more steps to come.
pub fn unranked_sites(present: Outlook, plan: Plan) -> List<(Site, Reason)> {
  // No damaged site is dropped without a word.
  claim result.map(entry => entry.0) == present.board.sites.filter(site => {
    site.stage != :repaired and not plan.jobs_through(plan.steps.size).has(:repair(site.id))
  })

  board = present.board
  planned = plan.jobs_through(plan.steps.size)
  with_every_job = present.with_jobs(open_jobs(board, present.now).map(open => open.job))
  with_the_plan = present.with_jobs(planned)
  if_flawless = network.live_hours(present.nodes.map(flawless))

  var found = List<(Site, Reason)>()
  for at, site in board.sites {
    if site.stage == :repaired or planned.has(:repair(site.id)) { continue }

    // With every job done, only fuel can keep a linked site dark, or the people beyond it.
    lacks_fuel = with_every_job.live[at] == no_hours or leads_to_unserved(with_the_plan, at)
    found.push((site, reason(if_flawless[at] != no_hours, lacks_fuel, board.people_under(site))))
  }

  found
}

table reason(is_linked: Bool, lacks_fuel: Bool, people: Int) -> Reason {
  false | _     | _ => :no_path
  true  | true  | _ => :short_of_fuel
  true  | false | 0 => :serves_nobody
  true  | false | _ => :covered
}

// Whether a chain of sites that never have signal runs from this one to people who never have it.
fn leads_to_unserved(outlook: Outlook, from: Size) -> Bool {
  chains = List.filled_by(outlook.nodes.size, at => {
    works = if outlook.live[at] == no_hours { between(0, horizon) } else { no_hours }
    Node { ..flawless(outlook.nodes[at]), works, is_gateway: at == from }
  })

  beyond = Coverage(outlook.board.sites, network.live_hours(chains))
  outlook.board.villages.any(village => {
    village.people > 0
      and beyond.hours(village.id) != no_hours
      and outlook.coverage.hours(village.id) == no_hours
  })
}

fn flawless(node: Node) -> Node {
  works = between(0, horizon)
  Node { ..node, works, feeds: node.feeds.map(feed => Feed { ..feed, works }) }
}
