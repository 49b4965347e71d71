// The page used to open files with repeated names and faulty links, so a browser may have saved
// such a board. It's mended as it's read, since refusing it would lose a dispatcher's work.
import ./drafts { Draft, without_loose_ends }
import ./names { name_key }
import ./sites { Site, Village, VillageId }

pub fn mended(draft: Draft) -> Draft {
  // Villages with one name are one village, with the largest population that any of them was given.
  var by_name = Map<Text, Village>(), merged_into = Map<VillageId, VillageId>()
  for village in draft.villages {
    name = or_unnamed(village.name, Int(village.id))
    edit kept = by_name.get_or_insert(name_key(name), Village { ..village, name })
    kept.people = max(kept.people, village.people)
    merged_into[village.id] = kept.id
  }

  var sites = List<Site>(), taken = Set<Text>()
  for site in draft.sites {
    // Sites with one name may be different towers, so they're all kept.
    var name = or_unnamed(site.name, Int(site.id))
    while not taken.add(name_key(name)) { name.add(" (duplicate)") }

    served = site.villages.filter_map(id => copy merged_into.get(id))
    sites.push(Site { ..site, name, villages: served })
  }

  villages = by_name.values()
  Draft { ..draft, sites: sites.map(site => without_loose_ends(site, sites, villages)), villages }
}

// One village or site that mending changes. `serves` names the villages that a site is left with.
pub type Mend =
  | village(was: List<Village>, now: Village)
  | site(was: Site, now: Site, serves: List<Text>)

pub fn mends(draft: Draft) -> List<Mend> {
  var by_name = Map<Text, List<Village>>()
  for village in draft.villages {
    name = or_unnamed(village.name, Int(village.id))
    by_name.get_or_insert(name_key(name), []).push(village)
  }

  sound = mended(draft)
  var found = List<Mend>()
  for now in sound.villages {
    was = by_name.get(name_key(now.name)) else panic("mending makes up no village")
    if was != [now] { found.push(:village(was, now)) }
  }

  for at, now in sound.sites {
    if draft.sites[at] == now { continue }
    served = sound.villages.filter(village => now.villages.has(village.id))
    found.push(:site(draft.sites[at], now, served.map(village => village.name)))
  }

  found
}

fn or_unnamed(name: Str, id: Int) -> Text {
  if name_key(name).is_empty() { "Unnamed {id}" } else { name }
}
