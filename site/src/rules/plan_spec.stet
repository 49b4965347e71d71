// What the claims about a ranking and its steps mean. These definitions never run, so don't write
// them in terms of the code that they check.
import ./agenda { Agenda, SpecAgenda }
import ./board { Board }
import ./hours { horizon }
import ./jobs { Job }
import ./liveness { gain, will_have_signal }
import ./sites { Village, VillageId }
import ./steps { Step }

pub spec fn has_crew(board: Board, job: Job) -> Bool {
  match job {
    :repair(id) => any site in board.sites { site.id == id and site.stage == :assigned }
    :mend(_, _) => any team in board.teams { team.is_on(job) }
    :refuel(_) => false
  }
}

// The work that's under way, and then the steps' jobs.
pub spec fn planned(under_way: Agenda, steps: [Step]) -> SpecAgenda {
  under_way.as_spec().with_jobs(steps.flat_map(step => step.work.map(open => open.job)))
}

pub spec fn is_credited_fairly(board: Board, under_way: Agenda, steps: [Step]) -> Bool {
  opaque

  every at, step in steps { describes_gain(step, board, planned(under_way, steps[..at])) }
}

pub spec fn describes_gain(step: Step, board: Board, before: SpecAgenda) -> Bool {
  chosen = step.work.map(open => open.job)
  after = before.with_jobs(chosen)
  step.person_hours == gain(board, before, chosen)
    and (every job in chosen {
      step.useless_alone.has(job) == (gain(board, before, [job]) == 0)
    })
    and step.people_restored == board.villages.sum(it => restored(it, board, before, after))
    and step.people_sooner == board.villages.sum(it => hastened(it, board, before, after))
    and step.people_kept == board.villages.sum(it => kept(it, board, before, after))
}

pub spec fn restored(village: Village, board: Board, before: SpecAgenda, after: SpecAgenda) -> Int {
  if not is_helped(village.id, board, before, after) { return 0 }
  if is_dark(village.id, board, before) { village.people } else { 0 }
}

pub spec fn hastened(village: Village, board: Board, before: SpecAgenda, after: SpecAgenda) -> Int {
  if not is_reached_first(village.id, board, before, after) { return 0 }
  if is_dark(village.id, board, before) { 0 } else { village.people }
}

pub spec fn kept(village: Village, board: Board, before: SpecAgenda, after: SpecAgenda) -> Int {
  if not is_helped(village.id, board, before, after) { return 0 }
  if is_reached_first(village.id, board, before, after) { 0 } else { village.people }
}

// Whether a village now gets signal before it would have had any. Such a village isn't being kept
// connected.
pub spec fn is_reached_first(
  village: VillageId,
  board: Board,
  before: SpecAgenda,
  after: SpecAgenda,
) -> Bool {
  any hour in 0..horizon {
    will_have_signal(board, after, village, hour)
      and every sooner in 0..=hour { not will_have_signal(board, before, village, sooner) }
  }
}

// Whether the hours in which a village has signal change.
spec fn is_helped(village: VillageId, board: Board, before: SpecAgenda, after: SpecAgenda) -> Bool {
  any hour in 0..horizon {
    will_have_signal(board, after, village, hour) != will_have_signal(board, before, village, hour)
  }
}

spec fn is_dark(village: VillageId, board: Board, agenda: SpecAgenda) -> Bool {
  every hour in 0..horizon { not will_have_signal(board, agenda, village, hour) }
}
