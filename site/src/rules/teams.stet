// The crews and fuel trucks that a dispatcher really has.
import json { Json }
import ./names { name_key }

pub const max_teams = 40

pub type TeamId = distinct Int

pub table TeamKind | label: Str {
  crew             | "Crew"
  truck            | "Fuel truck"
}

pub data Team { key id: TeamId, name: Text, kind: TeamKind }

pub Team is Json

// There aren't too many teams, and each has an id and a name of its own.
pub spec fn is_sound_roster(teams: [Team], next_id: Int) -> Bool {
  teams.size <= max_teams
    and teams.all_distinct(team => team.id)
    and teams.all_distinct(team => name_key(team.name))
    and every team in teams {
      Int(team.id) < next_id and not name_key(team.name).is_empty()
    }
}
