// Which live sites will go dark, and when, if no fuel arrives and nothing is repaired.
import ./outlook { Outlook }
import ./sites { Site, SiteId }

pub data Outage {
  key at: Moment,
  out_of_fuel: List<SiteId>,
  cut_off: List<SiteId>,  // These still have power, but lose their last path.
  people: Int,
}

pub fn Outage.takes(self, site: SiteId) -> Bool { @out_of_fuel.has(site) or @cut_off.has(site) }

pub fn outages(present: Outlook) -> List<Outage> {
  claim every later in 1..result.size { result[later - 1].at <= result[later].at }

  var found = List<Outage>(), before = copy present
  moments = present.live_sites().filter_map(runs_dry_at).sorted()
  for done, moment in moments {
    invariant if found.last() is some(last) { done > 0 and last.at <= moments[done - 1] }

    after = Outlook(present.board, moment)
    lost = before.live_sites().filter(site => not after.live_hours(site.id).has(0))

    // A generator takes nothing with it if its site has been cut off by then.
    if not lost.is_empty() {
      found.push(Outage {
        at: moment,
        out_of_fuel: lost.filter(site => not site.has_power(moment)).map(site => site.id),
        cut_off: lost.filter(site => site.has_power(moment)).map(site => site.id),
        people: before.people_at(0) - after.people_at(0),
      })
    }

    before = after
  }

  found
}

fn runs_dry_at(running: Site) -> Moment? {
  :generator(generator) = running.power else return none
  generator.read_at + 1m * generator.fuel
}
