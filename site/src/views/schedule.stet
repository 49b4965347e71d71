// Each team, and what it does in the next 48 hours.
import icons { Icon }
import ../rules/teams { Team }
import ../state
import ./team_editor { TeamEditor }

pub view ScheduleTab() {
  var is_adding = false
  var editing: Team? = none

  <section class="schedule" aria-label="Schedule">
    <header class="panel">
      <p class="hint">"Add the crews and fuel trucks that you have."</p>
      <button on.click={@is_adding = true}><Icon name={icons.plus}/>"Add team"</button>
    </header>
    for team in state.board.teams {
      <section class="panel lane">
        <TeamHeading team={team} on.open={@editing = team}/>
      </section>
    }
    if @is_adding or @editing is not none {
      <TeamEditor
        key={@editing?.id}
        team={@editing}
        on.close={(@is_adding, @editing) = (false, none)}
      />
    }
  </section>
}

view TeamHeading(team: Team, on.open) {
  <header>
    <Icon name={if team.kind == :crew { icons.hard_hat } else { icons.truck }}/>
    <h3>
      <button class="link" aria-label="Edit team {team.name}" on.click={on.open()}>
        {team.name}
      </button>
    </h3>
    <span class="hint">{team.kind.label}</span>
  </header>
}
