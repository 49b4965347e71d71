// The sites, villages and teams on the board, and the only ways to change them.
import json { Json }
import ./bookings { first_due }
import ./drafts {
  Draft, has_site, has_village, has_sound_ids, has_sound_links, has_sound_site_names,
  has_sound_village_names, has_sound_villages, without_loose_ends,
}
import ./jobs { Job }
import ./liveness { is_live }
import ./mending { mended }
import ./names { name_key }
import ./renumbering { renumbered }
import ./sending { Obstacle, is_sendable, keeps_signal, obstacle }
import ./sites { People, Site, SiteId, Stage, Village, VillageId }
import ./teams {
  Errand, ErrandId, MinutesLeft, Team, TeamId, TeamKind, Update, has_sound_errands, is_sound_roster,
  kind_for, max_teams, released,
}

// Use alone would never take a board's ids to either of these.
const first_spare_id = 1_000_000_000
const max_saved_id = 1_000_000_000_000_000

pub type Refusal = no_name | name_taken | gone | too_many_teams | team_is_out
pub data SendingEnded {}

pub type Board {
  pub readonly sites: List<Site> = [],
  pub readonly villages: List<Village> = [],
  pub readonly teams: List<Team> = [],
  next_id: Int,
}
  // Nothing is listed twice, by its id or by its name, and nothing is without a name.
  claim has_sound_ids(@sites, @villages, @next_id)
  claim has_sound_site_names(@sites)
  claim has_sound_village_names(@villages)
  claim is_sound_roster(@teams, @next_id)
  // A site links only to other sites on the board, and serves only its villages, each of them once.
  claim every site in @sites { has_sound_links(site, @sites) }
  claim every site in @sites { has_sound_villages(site, @villages) }
  // However a job ends, its team is freed, and no job has two crews.
  claim has_sound_errands(@teams, @sites)

pub Board is Json

// A board that breaks those claims is mended as it's read, unless its ids can't be trusted or
// its teams are at fault, which no version of the page has let in.
pub Board is StandIn {
  fn stand_in(self) -> Draft {
    Draft { sites: @sites, villages: @villages, teams: @teams, next_id: @next_id }
  }

  fn from_stand_in(take draft: Draft) -> Board? {
    claim if draft.fault() is none { result is some(board) and board.stand_in() == draft }

    match draft.fault() {
      none => Board.checked(draft)
      some(:bad_ids) => none
      else => Board.checked(mended(draft))
    }
  }
}

fn Board.checked(take draft: Draft) -> Board? {
  if draft.fault() is not none { return none }
  Board { sites: draft.sites, villages: draft.villages, teams: draft.teams, next_id: draft.next_id }
}

pub fn Board.new() -> Board { Board { next_id: 1 } }

pub fn Board.is_empty(self) -> Bool {
  @sites.is_empty() and @villages.is_empty() and @teams.is_empty()
}

pub fn Board.position(self, id: SiteId) -> Size? {
  claim every at in 0..@sites.size { (result == at) == (@sites[at].id == id) }

  @sites.find_where(site => site.id == id)
}

pub fn Board.site(self, id: SiteId) -> read Site? { @sites.first_where(site => site.id == id) }

pub fn Board.village(self, id: VillageId) -> read Village? {
  @villages.first_where(village => village.id == id)
}

pub fn Board.team(self, id: TeamId) -> read Team? { @teams.first_where(team => team.id == id) }

pub fn Board.population(self) -> Int { @villages.sum(village => village.people) }

// Everyone in a site's villages, whether or not other sites reach them too.
pub fn Board.people_under(self, site: Site) -> Int {
  @villages.filter(village => site.villages.has(village.id)).sum(village => village.people)
}

pub fn Board.is_read_after(self, now: Moment) -> Bool {
  @sites.any(site => site.is_read_after(now))
}

pub fn Board.is_sent_after(self, now: Moment) -> Bool {
  @teams.any(team => team.is_sent_after(now))
}

// The board with no fuel reading, sending or update later than `now`.
pub fn Board.as_of(self, now: Moment) -> Board {
  claim identical(result.sites, @sites.map(site => site.as_of(now)))
  claim identical(result.villages, @villages)
  claim identical(result.teams, @teams.map(team => team.as_of(now)))
  claim not result.is_read_after(now) and not result.is_sent_after(now)
  claim if not @is_read_after(now) and not @is_sent_after(now) { identical(result, self) }

  Board {
    ..copy self,
    sites: @sites.map(site => site.as_of(now)),
    teams: @teams.map(team => team.as_of(now)),
  }
}

// A form in another tab knows its site or village only by the id. So a board that takes the place
// of another gets ids which that one never gave out.
pub fn Board.replacing(self, other: Board) -> Board { @numbered_from(other.next_id) }

fn Board.numbered_from(self, first: Int) -> Board {
  Board.checked(renumbered(@stand_in(), first)) else panic("new ids break no rule")
}

// For the same reason, undoing a change doesn't free the ids that it used.
pub fn Board.restored_over(self, other: Board) -> Board {
  claim identical(result.sites, @sites) and identical(result.villages, @villages)
  claim identical(result.teams, @teams) and result.next_id >= other.next_id

  Board { ..copy self, next_id: max(@next_id, other.next_id) }
}

// Every later board counts on from a saved one's next id, so that has to leave room. If it was
// edited so that it doesn't, the ids begin again, far from any that a form could still hold.
pub fn Board.with_room_for_ids(self) -> Board {
  claim 0 <= result.next_id <= max_saved_id + @sites.size + @villages.size + @teams.size
  claim if 0 <= @next_id <= max_saved_id { identical(result, self) }

  if 0 <= @next_id <= max_saved_id { self } else { @numbered_from(first_spare_id) }
}

// The site gets a new id, in place of the one that it came with.
pub fn Board.add_site(edit self, site: Site) -> ignorable SiteId {
  claim succeeds == is_free(site.name, (old @sites).map(other => other.name))
  claim if fails { identical(self, old self) }
  claim if succeeds {
    @sites == old @sites + [without_loose_ends(Site { ..site, id: result }, old @sites, @villages)]
  }

  claim @villages == old @villages and @teams == old @teams

  check_name(site.name, @sites.map(other => other.name))
  id = SiteId(@next_id)
  added = without_loose_ends(Site { ..site, id }, @sites, @villages)
  @next_id += 1
  @sites.push(added)
  id
}

pub fn Board.update_site(edit self, site: Site) {
  spec others = (old @sites).filter(other => other.id != site.id).map(other => other.name)
  claim succeeds == (has_site(old @sites, site.id) and is_free(site.name, others))
  claim if fails { identical(self, old self) }
  claim if succeeds {
    @sites == with_change(old @sites, site.id, _ => without_loose_ends(site, old @sites, @villages))
  }

  claim @villages == old @villages
  claim @teams == released(old @teams, @sites)

  at = @position(site.id) else fail Refusal.gone
  if site.name != @sites[at].name {
    check_name(site.name, @sites.filter(other => other.id != site.id).map(other => other.name))
  }

  @sites[at] = without_loose_ends(site, @sites, @villages)
  @teams = released(@teams, @sites)
}

// These three do nothing if the site has gone.
pub fn Board.set_stage(edit self, id: SiteId, stage: Stage, now: Moment) {
  claim @sites == with_change(old @sites, id, site => site.at_stage(stage, now))
  claim @villages == old @villages
  claim @teams == released(old @teams, @sites)

  at = @position(id) else return
  @sites[at] = @sites[at].at_stage(stage, now)
  @teams = released(@teams, @sites)
}

pub fn Board.refuel(edit self, id: SiteId, now: Moment) {
  claim @sites == with_change(old @sites, id, site => site.refueled(now))
  claim @villages == old @villages

  // It ends the site's trip that's due first, and no other.
  claim @teams.size == (old @teams).size and every at, was in old @teams {
    @teams[at] == if first_due(old self, :refuel(id), now) == at { was.freed() } else { was }
  }

  at = @position(id) else return
  if first_due(self, :refuel(id), now) is some(truck) { @teams[truck].errand = none }
  @sites[at] = @sites[at].refueled(now)
}

pub fn Board.mend_link(edit self, id: SiteId, source: SiteId) {
  claim @sites == with_change(old @sites, id, site => site.with_link_mended(source))
  claim @villages == old @villages
  claim @teams == released(old @teams, @sites)

  at = @position(id) else return
  @sites[at] = @sites[at].with_link_mended(source)
  @teams = released(@teams, @sites)
}

// Puts a card in front of another, or else last.
pub fn Board.reorder_site(edit self, id: SiteId, before: SiteId?) {
  claim is_permutation(@sites, old @sites) and @teams == old @teams

  site = @sites.remove(@position(id) else return)
  @sites.insert(@sites.find_where(other => other.id == before) else @sites.size, site)
}

pub fn Board.remove_site(edit self, id: SiteId) {
  // Every other site stays, and loses only its link from this one.
  claim not has_site(@sites, id) and @villages == old @villages
  claim every was in old @sites { was.id == id or @sites.has(unlinked(was, id)) }
  claim @teams == released(old @teams, @sites)

  _ = @sites.remove(@position(id) else return)
  prove every was in old @sites { was.id == id or @sites.has(was) }
  prove every site in @sites {
    site.links.filter(link => link.source != site.id and has_site(@sites, link.source))
      == site.links.filter(link => link.source != id)
  }

  prove every site in @sites {
    without_loose_ends(site, @sites, @villages) == unlinked(site, id)
  }

  @sites = @sites.map(site => without_loose_ends(site, @sites, @villages))
  @teams = released(@teams, @sites)
}

spec fn unlinked(site: Site, source: SiteId) -> Site {
  Site { ..site, links: site.links.filter(link => link.source != source) }
}

pub fn Board.add_village(edit self, name: Str, people: People) -> ignorable VillageId {
  claim succeeds == is_free(name, (old @villages).map(other => other.name))
  claim if fails { identical(self, old self) }
  claim if succeeds {
    @villages == old @villages + [Village { id: result, name, people }]
  }

  claim @sites == old @sites

  check_name(name, @villages.map(other => other.name))
  id = VillageId(@next_id)
  @next_id += 1
  @villages.push(Village { id, name, people })
  id
}

pub fn Board.update_village(edit self, village: Village) {
  spec taken = (old @villages).filter(other => other.id != village.id).map(other => other.name)
  claim succeeds == (has_village(old @villages, village.id) and is_free(village.name, taken))
  claim if fails { identical(self, old self) }
  claim if succeeds {
    @villages == (old @villages).map(other => if other.id == village.id { village } else { other })
  }

  claim @sites == old @sites

  at = @villages.find_where(other => other.id == village.id) else fail Refusal.gone
  others = @villages.filter(other => other.id != village.id)
  check_name(village.name, others.map(other => other.name))
  @villages[at] = village
}

pub fn Board.remove_village(edit self, id: VillageId) {
  claim every was in old @villages { @villages.has(was) == (was.id != id) }
  claim @sites
    == (old @sites).map(was => Site { ..was, villages: was.villages.filter(other => other != id) })

  _ = @villages.remove(@villages.find_where(village => village.id == id) else return)
  @sites = @sites.map(site => without_loose_ends(site, @sites, @villages))
}

pub fn Board.add_team(edit self, name: Str, kind: TeamKind) -> ignorable TeamId {
  claim succeeds
    == ((old @teams).size < max_teams and is_free(name, (old @teams).map(other => other.name)))
  claim if fails { identical(self, old self) }
  claim if succeeds { @teams == old @teams + [Team { id: result, name, kind }] }
  claim @sites == old @sites and @villages == old @villages

  if @teams.size >= max_teams { fail Refusal.too_many_teams }
  check_name(name, @teams.map(other => other.name))
  id = TeamId(@next_id)
  @next_id += 1
  @teams.push(Team { id, name, kind })
  id
}

pub fn Board.rename_team(edit self, id: TeamId, name: Str) {
  spec taken = (old @teams).filter(other => other.id != id).map(other => other.name)
  claim succeeds == ((old @teams).any(team => team.id == id) and is_free(name, taken))
  claim if fails { identical(self, old self) }
  claim if succeeds {
    @teams == (old @teams).map(team => if team.id == id { Team { ..team, name } } else { team })
  }

  claim @sites == old @sites and @villages == old @villages

  at = @teams.find_where(team => team.id == id) else fail Refusal.gone
  check_name(name, @teams.filter(other => other.id != id).map(other => other.name))
  @teams[at].name = name
}

pub fn Board.remove_team(edit self, id: TeamId) {
  claim fails == (old @teams).any(team => team.id == id and team.errand is not none)
  claim if fails { identical(self, old self) }
  claim if succeeds { @teams == (old @teams).filter(team => team.id != id) }
  claim @sites == old @sites and @villages == old @villages

  if @team(id)?.errand is not none { fail Refusal.team_is_out }
  @teams = @teams.filter(team => team.id != id)
}

pub fn Board.send(edit self, id: TeamId, job: Job, now: Moment) {
  // It takes a free team of the right kind, and work that can be reached and has no crew.
  claim succeeds
    == (is_sendable(old self, job) and any team in old @teams {
      team.id == id and team.errand is none and team.kind == kind_for(job)
    })

  claim if fails { identical(self, old self) }
  claim if succeeds {
    spec errand = Errand { job, sent_at: now, id: ErrandId(old @next_id), update: none }
    @next_id > old @next_id
      and @teams
        == (old @teams).map(team => if team.id == id { Team { ..team, errand } } else { team })
  }

  // A repair's card moves, and nothing else about the sites changes.
  claim if succeeds {
    @sites == with_change(old @sites, job.site(), site => {
      if job is :repair(_) { site.at_stage(:assigned, now) } else { site }
    })
  }

  claim @villages == old @villages

  // Sending work never changes who has signal.
  claim every at in 0..@sites.size { is_live(self, at, now) == is_live(old self, at, now) }

  sent = @teams.find_where(team => team.id == id) else fail Obstacle.team_gone
  if @teams[sent].errand is not none { fail Obstacle.team_is_out }
  if @teams[sent].kind != kind_for(job) { fail Obstacle.wrong_kind }
  if obstacle(self, job) is some(found) { fail found }

  if job is :repair(site) { @set_stage(site, :assigned, now) }
  @teams[sent].errand = Errand { job, sent_at: now, id: ErrandId(@next_id) }
  @next_id += 1
  proof keeps_signal(old self, self, now)
}

// `seen` is the errand that the form was opened on, which another tab may have ended since.
pub fn Board.update_time(
  edit self,
  id: TeamId,
  seen: Errand,
  minutes_left: MinutesLeft,
  now: Moment,
) {
  claim succeeds == (old @teams).any(team => team.id == id and team.is_still_on(seen))
  claim if fails { identical(self, old self) }

  // Only that errand's update changes, so no site, link or other team does.
  claim identical(@sites, old @sites) and identical(@villages, old @villages)
  claim if succeeds {
    @teams.size == (old @teams).size and every at, was in old @teams {
      @teams[at]
        == if was.id == id and was.errand is some(errand) {
          Team { ..was, errand: Errand { ..errand, update: Update { minutes_left, made_at: now } } }
        } else {
          was
        }
    }
  }

  // Updating a time never changes who has signal.
  claim every at in 0..@sites.size { is_live(self, at, now) == is_live(old self, at, now) }

  out = @teams.find_where(team => team.id == id and team.is_still_on(seen))
    else fail SendingEnded {}
  if edit @teams[out].errand is some(errand) {
    errand.update = Update { minutes_left, made_at: now }
  }

  proof keeps_signal(old self, self, now)
}

// This does nothing unless the team is still on that job, which another tab may have changed.
pub fn Board.recall(edit self, id: TeamId, job: Job, now: Moment) -> ignorable Bool {
  spec is_out = (old @teams).any(team => team.id == id and team.is_on(job))
  claim result == is_out
  claim @teams
    == (old @teams).map(team => if is_out and team.id == id { team.freed() } else { team })
  claim @sites == with_change(old @sites, job.site(), site => {
    if is_out and job is :repair(_) { site.at_stage(:assessed, now) } else { site }
  })

  claim @villages == old @villages

  at = @teams.find_where(team => team.id == id and team.is_on(job)) else return false
  @teams[at].errand = none
  if job is :repair(site) { @set_stage(site, :assessed, now) }
  true
}

spec fn with_change(sites: [Site], id: SiteId, changed: fn(Site) -> Site) -> [Site] {
  sites.map(site => if site.id == id { changed(site) } else { site })
}

spec fn is_free(name: Str, taken: [Text]) -> Bool {
  not name_key(name).is_empty() and every other in taken { name_key(other) != name_key(name) }
}

fn check_name(name: Str, taken: [Text]) {
  key = name_key(name)
  if key.is_empty() { fail Refusal.no_name }
  if taken.any(other => name_key(other) == key) { fail Refusal.name_taken }
}
