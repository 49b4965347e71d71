// Why a damaged site has no place in the ranking.
import ./hours { between, horizon, no_hours }
import ./network { Feed, Node }
import ./outlook { Outlook }
import ./plan { Plan }
import ./sites { Site }

pub type Reason = no_path | serves_nobody | relays_to_nobody_new | covered

// The reasons hold only for a plan that has no more steps to come.
pub fn unranked_sites(present: Outlook, plan: Plan) -> List<(Site, Reason)> {
  // No damaged site is dropped without a word.
  claim result.map(entry => entry.0) == present.board.sites.filter(site => {
    site.stage != :repaired and not plan.jobs_through(plan.steps.size).has(:repair(site.id))
  })

  board = present.board
  planned = plan.jobs_through(plan.steps.size)
  linked = linked_sites(present.nodes)

  var found = List<(Site, Reason)>()
  for at, site in board.sites {
    if site.stage == :repaired or planned.has(:repair(site.id)) { continue }
    found.push((site, reason(present, linked, at)))
  }

  found
}

// Fuel is never the reason. Trips keep any site running by the last hour, so a finished plan
// reaches everyone to whom a chain of links leads.
fn reason(present: Outlook, linked: [Bool], at: Size) -> Reason {
  if not linked[at] { return :no_path }
  if present.board.people_under(present.board.sites[at]) > 0 { return :covered }
  still_linked = linked_sites(present.nodes, without: at)
  is_relay = still_linked.count(it => it) < linked.count(it => it) - 1
  if is_relay { :relays_to_nobody_new } else { :serves_nobody }
}

// Whether a chain of links leads to each site from the main network, whatever state they're in.
fn linked_sites(nodes: [Node], without: Size? = none) -> List<Bool> {
  always = between(0, horizon)
  flawless = List.filled_by(nodes.size, at => Node {
    ..nodes[at],
    works: if at == without { no_hours } else { always },
    feeds: nodes[at].feeds.map(feed => Feed { ..feed, works: always }),
  })

  network.live_hours(flawless).map(live => live != no_hours)
}
