// Why a site is dark, and what a repaired one is waiting for.
import ./hours { Hour }
import ./liveness { gets_signal, will_be_sound, will_work }
import ./outlook { Outlook }
import ./sites { Link, Site }
import ./uptime

pub table Condition | label: Str {
  live              | "Live"
  cut_off           | "Cut off"
  no_fuel           | "Out of fuel"
  damaged           | "Down"
}

// `at` is the site's position on the board.
pub fn condition(outlook: Outlook, at: Size, hour: Hour = 0) -> Condition {
  require at < outlook.board.sites.size
  claim (result == :live) == outlook.live[at].has(hour)
  spec site = outlook.board.sites[at]
  claim (result == :damaged) == not will_be_sound(site, outlook.agenda.as_spec(), hour)
  claim (result is :live | :cut_off) == will_work(site, outlook.agenda.as_spec(), hour)

  if outlook.live[at].has(hour) { return :live }
  if outlook.nodes[at].works.has(hour) { return :cut_off }
  is_sound = uptime.sound_hours(outlook.board.sites[at], outlook.agenda).has(hour)
  if is_sound { :no_fuel } else { :damaged }
}

// A site that's repaired but dark. Any one of `links` would bring it signal.
pub data Waiting { site: Site, needs_fuel: Bool, needs_signal: Bool, links: List<Link> }

pub fn waiting_sites(present: Outlook) -> List<Waiting> {
  // No repaired site is left dark without being listed, and no other site is listed.
  claim every at in 0..present.live.size {
    spec site = present.board.sites[at]
    (any entry in result { entry.site == site })
      == (site.stage == :repaired and not present.live[at].has(0))
  }

  // One that's cut off is listed with all of its links, and none of those is bringing signal.
  claim every entry in result {
    entry.links == if is_fed(present, entry.site) { [] } else { entry.site.links }
  }

  claim every entry in result {
    every link in entry.links { link.is_cut or not present.live_hours(link.source).has(0) }
  }

  // What it's said to need is exactly what it lacks, and it always lacks something.
  claim every entry in result { entry.needs_fuel == not entry.site.has_power(present.now()) }
  claim every entry in result {
    entry.needs_signal == not gets_signal(present.board, entry.site, present.now())
  }

  claim every entry in result { entry.needs_fuel or entry.needs_signal }

  // No site is listed twice, so the figures at the top can count these.
  claim result.all_distinct(entry => entry.site.id)

  dark = present.board.sites.filter(
    site => site.stage == :repaired and not present.live_hours(site.id).has(0)
  )
  dark.map(site => {
    needs_signal = not is_fed(present, site)
    links: List<Link> = if needs_signal { site.links } else { [] }
    Waiting { site, needs_fuel: not site.has_power(present.now()), needs_signal, links }
  })
}

fn is_fed(present: Outlook, site: Site) -> Bool {
  claim result
    == (site.is_gateway or any link in site.links {
      not link.is_cut
        and present.board.position(link.source) is some(at)
        and present.live[at].has(0)
    })

  site.is_gateway
    or site.links.any(link => not link.is_cut and present.live_hours(link.source).has(0))
}
