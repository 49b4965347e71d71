// Which live sites will go dark, and when, if no fuel arrives and nothing is repaired.
import ./board { Board }
import ./drafts { has_site }
import ./liveness { has_signal, is_connected, is_live, people_served }
import ./outlook { Outlook }
import ./sites { Site, SiteId }

pub data Outage {
  key at: Moment,
  out_of_fuel: List<SiteId>,
  cut_off: List<SiteId>,  // These still have power, but lose their last path.
  people: Int,
}

pub fn Outage.takes(self, site: SiteId) -> Bool { @out_of_fuel.has(site) or @cut_off.has(site) }

pub fn outages(present: Outlook) -> List<Outage> {
  spec board = present.board

  // Each outage is still to come, and they're listed soonest first.
  claim every outage in result { present.now() < outage.at }
  claim every later in 1..result.size { result[later - 1].at < result[later].at }

  // Each has the right moment, the right sites and the right number of people.
  claim every outage in result { really_happens(board, outage) }

  // No site ever goes dark without a warning, or is still live after its outage.
  claim every moment: Moment {
    if moment >= present.now() { foretells(result, board, present.now(), moment) }
  }

  var found = List<Outage>(), before = copy present
  loop {
    invariant before.board == board and before.now() >= present.now()
    invariant every outage in found {
      present.now() < outage.at <= before.now() and really_happens(board, outage)
    }

    invariant every moment: Moment {
      if present.now() <= moment <= before.now() { foretells(found, board, present.now(), moment) }
    }

    // A generator takes nothing with it if its site has been cut off by then.
    next = next_dry_tank(before)
    prove every moment: Moment {
      if before.now() <= moment and (next is none or (next is some(dry) and moment < dry)) {
        is_unchanged(board, before.now(), moment)
      }
    } by {
      stays_unchanged(board, before.now(), moment)
    }

    after = Outlook(present.board, next else return found)
    proof only_fades(board, before.now(), after.now())
    found.push(outage_between(before, after))
    before = after
  }
}

// The first outage that loses people, or else the first of all.
pub fn headline(listed: [Outage]) -> read Outage? {
  claim (result is none) == listed.is_empty()
  claim if listed.all(outage => outage.people <= 0) { result == listed.first() }
  claim every at, outage in listed {
    if outage.people > 0 and listed[..at].all(sooner => sooner.people <= 0) { result == outage }
  }

  listed.get(listed.find_where(outage => outage.people > 0) else 0)
}

// Whether an outage says just what changes at its moment.
spec fn really_happens(board: Board, outage: Outage) -> Bool {
  opaque

  just_before = outage.at - 1us
  not outage.out_of_fuel.is_empty()
    and outage.people == people_served(board, just_before) - people_served(board, outage.at)
    and (every id in outage.out_of_fuel + outage.cut_off { has_site(board.sites, id) })
    and every at, site in board.sites {
      goes_dark = is_live(board, at, just_before) and not is_live(board, at, outage.at)
      outage.out_of_fuel.has(site.id) == (goes_dark and not site.has_power(outage.at))
        and outage.cut_off.has(site.id) == (goes_dark and site.has_power(outage.at))
    }
}

// Whether the sites that are live at `moment` are those live now, less those listed by then.
spec fn foretells(listed: [Outage], board: Board, now: Moment, moment: Moment) -> Bool {
  every at, site in board.sites {
    is_live(board, at, moment)
      == (is_live(board, at, now)
        and not any outage in listed { outage.at <= moment and outage.takes(site.id) })
  }
}

// When the first of the live sites runs out of fuel.
fn next_dry_tank(outlook: Outlook) -> Moment? {
  spec board = outlook.board
  claim if result is some(dry) {
    dry > outlook.now() and any at, site in board.sites {
      is_live(board, at, outlook.now()) and not site.has_power(dry)
    }
  }

  claim every moment: Moment {
    if outlook.now() <= moment and (result is none or (result is some(dry) and moment < dry)) {
      keeps_power(board, outlook.now(), moment)
    }
  }

  outlook.live_sites().filter_map(runs_dry_at).min()
}

fn runs_dry_at(running: Site) -> Moment? {
  :generator(generator) = running.power else return none
  generator.read_at + 1m * generator.fuel
}

fn outage_between(before: Outlook, after: Outlook) -> Outage {
  spec board = before.board
  proved require after.board == board and before.now() < after.now()
  proved require is_unchanged(board, before.now(), after.now() - 1us)
  proved require any at, site in board.sites {
    is_live(board, at, before.now()) and not site.has_power(after.now())
  }

  claim result.at == after.now() and really_happens(board, result)
  claim every at, site in board.sites {
    result.takes(site.id)
      == (is_live(board, at, before.now()) and not is_live(board, at, after.now()))
  }

  proof serves_the_same(board, before.now(), after.now() - 1us)
  lost = before.live_sites().filter(site => not after.live_hours(site.id).has(0))
  prove every at, site in board.sites {
    lost.has(site) == (is_live(board, at, before.now()) and not is_live(board, at, after.now()))
  }

  dry = lost.filter(site => not site.has_power(after.now()))
  stranded = lost.filter(site => site.has_power(after.now()))
  proof ids_find_sites(dry, board)
  proof ids_find_sites(stranded, board)
  Outage {
    at: after.now(),
    out_of_fuel: dry.map(site => site.id),
    cut_off: stranded.map(site => site.id),
    people: before.people_at(0) - after.people_at(0),
  }
}

proof fn serves_the_same(board: Board, from: Moment, to: Moment) {
  require is_unchanged(board, from, to)
  claim people_served(board, from) == people_served(board, to)
}

proof fn ids_find_sites(sites: [Site], board: Board) {
  require every site in sites { board.sites.has(site) }

  spec ids = sites.map(site => site.id)
  claim every id in ids { has_site(board.sites, id) }
  claim every site in board.sites { ids.has(site.id) == sites.has(site) }
}

// Whether each site that's live at one moment has power at the other.
spec fn keeps_power(board: Board, from: Moment, to: Moment) -> Bool {
  every at, site in board.sites {
    if is_live(board, at, from) { site.has_power(to) }
  }
}

spec fn is_unchanged(board: Board, from: Moment, to: Moment) -> Bool {
  every at in 0..board.sites.size { is_live(board, at, from) == is_live(board, at, to) }
}

proof fn stays_unchanged(board: Board, from: Moment, to: Moment) {
  require from <= to and keeps_power(board, from, to)
  claim is_unchanged(board, from, to)

  stays_live(board, from, to)
  only_fades(board, from, to)
}

// Time alone never brings a site back.
proof fn only_fades(board: Board, from: Moment, to: Moment) {
  require from <= to
  claim every at in 0..board.sites.size {
    if is_live(board, at, to) { is_live(board, at, from) }
  }

  stays_live(board, to, from)
}

proof fn stays_live(board: Board, from: Moment, to: Moment) {
  require keeps_power(board, from, to)
  claim every at in 0..board.sites.size {
    if is_live(board, at, from) { is_live(board, at, to) }
  }

  prove every length: Int { keeps_paths(board, from, to, length) } by {
    paths_last(board, from, to, length)
  }
}

spec fn keeps_paths(board: Board, from: Moment, to: Moment, length: Int) -> Bool {
  every at: Int {
    if is_connected(board, at, from, length) { is_connected(board, at, to, length) }
  }
}

proof fn paths_last(board: Board, from: Moment, to: Moment, length: Int) {
  require keeps_power(board, from, to) and length <= Int.max_value()
  claim keeps_paths(board, from, to, length)

  if length > 0 { paths_last(board, from, to, length - 1) }
}
