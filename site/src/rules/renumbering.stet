// Gives a board's sites, villages and teams new ids.
import ./drafts { Draft }
import ./sites { Link, Site, SiteId, Village, VillageId }
import ./teams { Team, TeamId }

// The ids count up from `first`. They keep their order, since the map is laid out by it.
pub fn renumbered(draft: Draft, first: Int) -> Draft {
  first_village = first + draft.sites.size
  sites = draft.sites.map(site => Site {
    ..site,
    id: site_id(draft, site.id, first),
    links: site.links.map(link => Link { ..link, source: site_id(draft, link.source, first) }),
    villages: site.villages.map(id => village_id(draft, id, first_village)),
  })

  villages = draft.villages.map(village => Village {
    ..village,
    id: village_id(draft, village.id, first_village),
  })

  first_team = first_village + villages.size
  teams =
    List.filled_by(draft.teams.size, at => Team { ..draft.teams[at], id: TeamId(first_team + at) })
  Draft { sites, villages, teams, next_id: first_team + teams.size }
}

fn site_id(draft: Draft, was: SiteId, first: Int) -> SiteId {
  SiteId(first + draft.sites.count(other => Int(other.id) < Int(was)))
}

fn village_id(draft: Draft, was: VillageId, first: Int) -> VillageId {
  VillageId(first + draft.villages.count(other => Int(other.id) < Int(was)))
}
