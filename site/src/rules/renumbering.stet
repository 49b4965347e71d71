// Gives a board's sites, villages and teams new ids.
import ./drafts { Draft }
import ./jobs { Job }
import ./sites { Link, Site, SiteId, Village, VillageId }
import ./teams { Errand, Team, TeamId }

// The ids count up from `first`. They keep their order, since the map is laid out by it.
pub fn renumbered(draft: Draft, first: Int) -> Draft {
  first_village = first + draft.sites.size
  sites = draft.sites.map(site => Site {
    ..site,
    id: site_id(draft, site.id, first),
    links: site.links.map(link => Link { ..link, source: site_id(draft, link.source, first) }),
    villages: site.villages.map(id => village_id(draft, id, first_village)),
  })

  villages = draft.villages.map(village => Village {
    ..village,
    id: village_id(draft, village.id, first_village),
  })

  first_team = first_village + villages.size
  teams = List.filled_by(draft.teams.size, at => Team {
    ..draft.teams[at],
    id: TeamId(first_team + at),
    errand: draft.teams[at].errand.map(errand => Errand {
      ..errand,
      job: job_for(draft, errand.job, first),
      id: none,  // The new board may give this one out again.
    }),
  })

  Draft { sites, villages, teams, next_id: first_team + teams.size }
}

fn job_for(draft: Draft, was: Job, first: Int) -> Job {
  site = site_id(draft, was.site(), first)
  match was {
    :repair(_) => :repair(site)
    :refuel(_) => :refuel(site)
    :mend(_, source) => :mend(site, site_id(draft, source, first))
  }
}

fn site_id(draft: Draft, was: SiteId, first: Int) -> SiteId {
  SiteId(first + draft.sites.count(other => Int(other.id) < Int(was)))
}

fn village_id(draft: Draft, was: VillageId, first: Int) -> VillageId {
  VillageId(first + draft.villages.count(other => Int(other.id) < Int(was)))
}
