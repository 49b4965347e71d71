// The crews and fuel trucks that a dispatcher really has, and what each has been sent to do.
import json { Json }
import ./jobs { Job }
import ./names { name_key }
import ./sites { Site }

pub const max_teams = 40

pub type TeamId = distinct Int
pub type ErrandId = distinct Int
pub type MinutesLeft = Int where 1 <= it <= 72 * 60

pub table TeamKind | label: Str {
  crew             | "Crew"
  truck            | "Fuel truck"
}

// What a team radioed in, and when.
pub data Update { minutes_left: MinutesLeft, made_at: Moment }

// One repair, link fix or trip. It's due when its `update` says, or else the job's hours after
// `sent_at`. The id tells it from the team's next errand, which may be to the same job in the same
// minute. One that came with an older board or a file needs none, since each later one has one.
pub data Errand { job: Job, sent_at: Moment, id: ErrandId? = none, update: Update? = none }

// A team is free if it has no errand, and can't have two.
pub data Team { key id: TeamId, name: Text, kind: TeamKind, errand: Errand? = none }

pub Team is Json

// There aren't too many teams, and each has an id and a name of its own.
pub spec fn is_sound_roster(teams: [Team], next_id: Int) -> Bool {
  teams.size <= max_teams
    and teams.all_distinct(team => team.id)
    and teams.all_distinct(team => name_key(team.name))
    and every team in teams {
      Int(team.id) < next_id and not name_key(team.name).is_empty()
    }
}

pub fn Team.is_on(self, job: Job) -> Bool { @errand is some(errand) and errand.job == job }

// Whether it's still on that very errand, whose times may have changed.
pub fn Team.is_still_on(self, seen: Errand) -> Bool {
  @errand is some(errand) and errand.job == seen.job and errand.id == seen.id
}

pub fn Team.freed(self) -> Team { Team { ..self, errand: none } }

// Whether its sending, or its update, is ahead of the clock.
pub fn Team.is_sent_after(self, now: Moment) -> Bool {
  errand = @errand else return false
  errand.sent_at > now or (errand.update is some(update) and update.made_at > now)
}

// Like a fuel reading, a sending or an update that's ahead of the clock counts as made now.
pub fn Team.as_of(self, now: Moment) -> Team {
  errand = @errand else return self
  update = errand.update.map(was => Update { ..was, made_at: min(was.made_at, now) })
  Team { ..self, errand: Errand { ..errand, sent_at: min(errand.sent_at, now), update } }
}

// The time that was typed into a form's two fields. A blank one counts as 0.
pub fn time_left(hours: Int?, minutes: Int?) -> MinutesLeft? {
  spec total = (hours else 0) * 60 + (minutes else 0)
  claim (result is not none)
    == ((hours else 0) >= 0 and (minutes else 0) >= 0 and 1 <= total <= 72 * 60)
  claim if result is some(left) { left == total }

  (whole, rest) = (hours else 0, minutes else 0)
  if whole < 0 or rest < 0 { return none }
  MinutesLeft.of(try (try whole.checked_mul(60)).checked_add(rest))
}

pub fn kind_for(job: Job) -> TeamKind {
  if job is :refuel(_) { :truck } else { :crew }
}

// Whether a team that was sent to this job would still be on it.
pub fn is_pending(job: Job, sites: [Site]) -> Bool {
  sites.any(
    site => site.id == job.site() and match job {
      :repair(_) => site.stage == :assigned
      :refuel(_) => site.power is :generator(_)
      :mend(_, source) => site.links.any(link => link.source == source and link.is_cut)
    }
  )
}

pub fn has_sound_errand(team: Team, sites: [Site]) -> Bool {
  errand = team.errand else return true
  team.kind == kind_for(errand.job) and is_pending(errand.job, sites)
}

pub fn shares_job(crew: Team, other: Team) -> Bool {
  crew.kind == :crew
    and crew.id != other.id
    and crew.errand is some(errand)
    and other.is_on(errand.job)
}

// Each team that's out is on a job of its kind that hasn't ended, and no job has two crews.
pub spec fn has_sound_errands(teams: [Team], sites: [Site]) -> Bool {
  every team in teams {
    has_sound_errand(team, sites) and every other in teams { not shares_job(team, other) }
  }
}

// Frees each team whose job has ended, and no other.
pub fn released(teams: [Team], sites: [Site]) -> List<Team> {
  claim result.size == teams.size
  claim every at, team in teams {
    spec has_ended = team.errand is some(errand) and not is_pending(errand.job, sites)
    result[at] == if has_ended { Team { ..team, errand: none } } else { team }
  }

  teams.map(team => {
    errand = team.errand else return team
    if is_pending(errand.job, sites) { team } else { team.freed() }
  })
}

// The sites that were put in Crew assigned without a team being sent.
pub fn assigned_by_hand(teams: [Team], sites: [Site]) -> List<Site> {
  sites.filter(
    site => site.stage == :assigned and not teams.any(team => team.is_on(:repair(site.id)))
  )
}
