// When each site and link could carry signal, supposing that some jobs all start now.
import ./board { Board }
import ./hours { Hours, between, horizon, no_hours }
import ./jobs { Job }
import ./network { Feed, Node }
import ./sites { Link, Site, WholeHours }

pub fn node_for(board: Board, site: Site, now: Moment, started: [Job]) -> Node {
  claim describes(result, board, site, now)

  feeds = site.links.filter_map(link => {
    Feed { source: try board.position(link.source), works: link_hours(site, link, started) }
  })

  Node { works: site_hours(site, now, started), is_gateway: site.is_gateway, feeds }
}

// Whether a node's first hour is the site as it stands, with no job counted as done.
pub spec fn describes(node: Node, board: Board, site: Site, now: Moment) -> Bool {
  node.works.has(0) == (site.stage == :repaired and site.has_power(now))
    and node.is_gateway == site.is_gateway
    and every feed in node.feeds {
      if feed.works.has(0) {
        any link in site.links {
          not link.is_cut and board.position(link.source) == feed.source
        }
      }
    }
    and every link in site.links {
      if not link.is_cut and board.position(link.source) is some(source) {
        any feed in node.feeds { feed.works.has(0) and feed.source == source }
      }
    }
}

// The hours in which a site's equipment is sound, whether or not it has power.
pub fn sound_hours(site: Site, started: [Job]) -> Hours {
  between(sound_from(site, started) else horizon, horizon)
}

pub fn link_hours(site: Site, link: Link, started: [Job]) -> Hours {
  claim result.has(0) == not link.is_cut

  if not link.is_cut { return between(0, horizon) }
  if not started.has(:mend(site.id, link.source)) { return no_hours }
  between(finish(link.repair_hours), horizon)
}

// The hours in which a site is both sound and powered.
pub fn site_hours(site: Site, now: Moment, started: [Job]) -> Hours {
  claim result.has(0) == (site.stage == :repaired and site.has_power(now))

  start = sound_from(site, started) else return no_hours
  (:generator(generator), some(fuel)) =
    (site.power, site.fuel_left(now)) else return between(start, horizon)

  on_this_tank = between(start, start + fuel.ceil_div(60))
  if not started.has(:refuel(site.id)) { return on_this_tank }
  filled = max(start, finish(generator.trip_hours))
  on_this_tank.union(between(filled, filled + generator.tank_hours))
}

fn sound_from(site: Site, started: [Job]) -> Int? {
  if site.stage == :repaired { return 0 }
  if started.has(:repair(site.id)) { finish(site.repair_hours) } else { none }
}

// A job that outlasts the horizon is given its last hour, so that it's still ranked.
fn finish(hours: WholeHours) -> Int { min(hours, horizon - 1) }
