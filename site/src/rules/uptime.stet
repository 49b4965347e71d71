// When each site and link could carry signal, supposing that some jobs all start now.
import ./board { Board }
import ./drafts { has_sound_links }
import ./hours { Hours, between, finish, horizon, no_hours }
import ./jobs { Job }
import ./liveness { latest_now, will_carry, will_work }
import ./network { Feed, Node }
import ./sites { Link, Site }
import ./trips { fuel_run }

pub fn node_for(board: Board, site: Site, now: Moment, started: [Job]) -> Node {
  proved require now <= latest_now and not site.is_read_after(now)
  proved require has_sound_links(site, board.sites)
  claim describes(result, board, site, now, started)

  feeds = site.links.map(link => {
    source = board.position(link.source) else panic("a board has no link to a missing site")
    Feed { source, works: link_hours(site, link, started) }
  })

  Node { works: site_hours(site, now, started), is_gateway: site.is_gateway, feeds }
}

// Whether a node has the site and its links as they will be in each hour.
pub spec fn describes(node: Node, board: Board, site: Site, now: Moment, started: [Job]) -> Bool {
  node.is_gateway == site.is_gateway
    and (every hour in 0..horizon { node.works.has(hour) == will_work(site, started, now, hour) })
    and node.feeds.size == site.links.size
    and every at, link in site.links {
      board.position(link.source) == node.feeds[at].source and every hour in 0..horizon {
        node.feeds[at].works.has(hour) == will_carry(site, link, started, hour)
      }
    }
}

// The hours in which a site's equipment is sound, whether or not it has power.
pub fn sound_hours(site: Site, started: [Job]) -> Hours {
  between(sound_from(site, started) else horizon, horizon)
}

pub fn link_hours(site: Site, link: Link, started: [Job]) -> Hours {
  claim result.has(0) == not link.is_cut
  claim every hour in 0..horizon { result.has(hour) == will_carry(site, link, started, hour) }

  if not link.is_cut { return between(0, horizon) }
  if not started.has(:mend(site.id, link.source)) { return no_hours }
  between(finish(link.repair_hours), horizon)
}

// The hours in which a site is both sound and powered.
pub fn site_hours(site: Site, now: Moment, started: [Job]) -> Hours {
  claim result.has(0) == (site.stage == :repaired and site.has_power(now))
  claim if now <= latest_now and not site.is_read_after(now) {
    every hour in 0..horizon { result.has(hour) == will_work(site, started, now, hour) }
  }

  // With the trips that it's offered, no site lacks fuel for longer than one truck takes to come.
  claim if site.power is :generator(generator)
      and (started.has(:refuel(site.id)) or fuel_run(site, now) is none) {
    every hour in min(generator.trip_hours, horizon - 1)..horizon {
      result.has(hour) == sound_hours(site, started).has(hour)
    }
  }

  start = sound_from(site, started) else return no_hours
  fuel = site.fuel_left(now) else return between(start, horizon)
  on_this_tank = between(start, start + fuel.ceil_div(60))
  if not started.has(:refuel(site.id)) { return on_this_tank }
  run = fuel_run(site, now) else return on_this_tank
  on_this_tank.union(between(run.first_arrival.ceil_div(60), horizon))
}

fn sound_from(site: Site, started: [Job]) -> Int? {
  if site.stage == :repaired { return 0 }
  if started.has(:repair(site.id)) { finish(site.repair_hours) } else { none }
}
