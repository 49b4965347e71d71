// A board as it's written in a file or in storage, and what it takes for that to be a real board.
import json { Json }
import ./names { name_key }
import ./repeats { first_repeat, without_repeats }
import ./sites { Site, SiteId, Village, VillageId }
import ./teams { Team, has_sound_errand, has_sound_errands, is_sound_roster, max_teams, shares_job }

pub data Draft {
  sites: List<Site> = [],
  villages: List<Village> = [],
  teams: List<Team> = [],
  next_id: Int,
}

pub Draft is Json

// Each Text is the name of the site, the village or the team that's at fault.
pub type Fault =
  | bad_ids
  | no_name
  | same_site(Text)
  | same_village(Text)
  | bad_link(Text)
  | bad_village(Text)
  | too_many_teams
  | no_team_name
  | same_team(Text)
  | bad_errand(Text)

// No id is used twice, and none will be given out again.
pub spec fn has_sound_ids(sites: [Site], villages: [Village], next_id: Int) -> Bool {
  sites.all_distinct(site => site.id)
    and villages.all_distinct(village => village.id)
    and (every site in sites { Int(site.id) < next_id })
    and (every village in villages { Int(village.id) < next_id })
}

pub spec fn has_sound_site_names(sites: [Site]) -> Bool {
  sites.all_distinct(site => name_key(site.name))
    and every site in sites { not name_key(site.name).is_empty() }
}

pub spec fn has_sound_village_names(villages: [Village]) -> Bool {
  villages.all_distinct(village => name_key(village.name))
    and every village in villages { not name_key(village.name).is_empty() }
}

// A site's links come from other sites on the board, and no two from the same one.
pub spec fn has_sound_links(site: Site, sites: [Site]) -> Bool {
  site.links.all_distinct(link => link.source)
    and every link in site.links { link.source != site.id and has_site(sites, link.source) }
}

// A site's villages are on the board, and it lists none twice.
pub spec fn has_sound_villages(site: Site, villages: [Village]) -> Bool {
  site.villages.all_distinct(id => id) and every id in site.villages { has_village(villages, id) }
}

pub fn has_site(sites: [Site], id: SiteId) -> Bool { sites.any(site => site.id == id) }

pub fn has_village(villages: [Village], id: VillageId) -> Bool {
  villages.any(village => village.id == id)
}

// A form may still name a site or a village that has since been removed in another tab.
pub fn without_loose_ends(site: Site, sites: [Site], villages: [Village]) -> Site {
  claim has_sound_links(result, sites) and has_sound_villages(result, villages)
  claim identical(result, Site { ..site, links: result.links, villages: result.villages })
  claim if has_sound_links(site, sites) { result.links == site.links }
  claim if has_sound_villages(site, villages) { result.villages == site.villages }

  links = site.links.filter(link => link.source != site.id and has_site(sites, link.source))
  served = site.villages.filter(id => has_village(villages, id))
  Site {
    ..site,
    links: without_repeats(links, link => link.source),
    villages: without_repeats(served, id => id),
  }
}

pub fn Draft.fault(self) -> Fault? {
  claim (result is none)
    == (has_sound_ids(@sites, @villages, @next_id)
      and has_sound_site_names(@sites)
      and has_sound_village_names(@villages)
      and is_sound_roster(@teams, @next_id)
      and has_sound_errands(@teams, @sites)
      and every site in @sites {
        has_sound_links(site, @sites) and has_sound_villages(site, @villages)
      })

  if first_repeat(@sites, site => site.id) is not none
      or first_repeat(@villages, village => village.id) is not none
      or @sites.any(site => Int(site.id) >= @next_id)
      or @villages.any(village => Int(village.id) >= @next_id) {
    return :bad_ids
  }

  if @sites.any(site => name_key(site.name).is_empty())
      or @villages.any(village => name_key(village.name).is_empty()) {
    return :no_name
  }

  if first_repeat(@sites, site => name_key(site.name)) is some(site) {
    return :same_site(site.name)
  }

  if first_repeat(@villages, village => name_key(village.name)) is some(village) {
    return :same_village(village.name)
  }

  for site in @sites {
    tidy = without_loose_ends(site, @sites, @villages)
    if tidy.links != site.links { return :bad_link(site.name) }
    if tidy.villages != site.villages { return :bad_village(site.name) }
  }

  if roster_fault(@teams, @next_id) is some(fault) { return fault }
  misplaced = try @teams.first_where(team => {
    not has_sound_errand(team, @sites) or @teams.any(other => shares_job(team, other))
  })

  :bad_errand(misplaced.name)
}

fn roster_fault(teams: [Team], next_id: Int) -> Fault? {
  claim (result is none) == is_sound_roster(teams, next_id)

  if teams.size > max_teams { return :too_many_teams }
  if first_repeat(teams, team => team.id) is not none
      or teams.any(team => Int(team.id) >= next_id) {
    return :bad_ids
  }

  if teams.any(team => name_key(team.name).is_empty()) { return :no_team_name }
  first_repeat(teams, team => name_key(team.name)).map(team => Fault.same_team(team.name))
}
