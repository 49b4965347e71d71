// One step of the ranking, and the figures that the page gives for it.
import ./hours { no_hours }
import ./jobs { Job, OpenJob, work_hours }
import ./outlook { Outlook }
import ./plan_spec { describes_gain, hastened, is_reached_first, kept, restored }
import ./supports { Support, relied_on }

pub data Step {
  work: List<OpenJob>,
  person_hours: Int,
  people_restored: Int,      // These would have had no signal at all.
  people_sooner: Int,        // These would have waited longer for it.
  people_kept: Int,          // These would have had it just as soon, but for fewer hours.
  useless_alone: List<Job>,  // Those of its jobs that would add nothing without the others.
  relies_on: List<Support>,  // The earlier work without which it would add less.
  is_blocked: Bool,          // Whether it has to wait for a site that's unreachable.
} where person_hours > 0 and (is_blocked or work.all(open => not open.is_blocked))

pub fn Step.jobs(self) -> List<Job> { @work.map(open => open.job) }

pub fn Step.only_helps_together(self) -> Bool { @useless_alone.size == @work.size }

// The person-hours for each hour of work, by which steps are chosen.
pub fn Step.score(self) -> Int { @person_hours / work_hours(@work) }

// `present` counts on no work, and `before` on all that comes before this step.
pub fn describe(present: Outlook, before: Outlook, work: [OpenJob], is_blocked: Bool) -> Step {
  claim result.work == work and result.is_blocked == is_blocked
  claim describes_gain(result, before.board, before.agenda.as_spec())

  chosen = work.map(open => open.job)
  after = before.with_jobs(chosen)
  people = people_helped(before, after)
  Step {
    work,
    person_hours: after.person_hours() - before.person_hours(),
    people_restored: people.restored,
    people_sooner: people.sooner,
    people_kept: people.kept,
    useless_alone: chosen.filter(job => before.gain_from([job]) == 0),
    relies_on: relied_on(present, before, after, chosen),
    is_blocked,
  }
}

data Helped { restored: Int = 0, sooner: Int = 0, kept: Int = 0 }

fn people_helped(before: Outlook, after: Outlook) -> Helped {
  spec board = before.board
  spec earlier = before.agenda.as_spec()
  spec later = after.agenda.as_spec()
  proved require after.board == board
  claim result.restored == board.villages.sum(it => restored(it, board, earlier, later))
  claim result.sooner == board.villages.sum(it => hastened(it, board, earlier, later))
  claim result.kept == board.villages.sum(it => kept(it, board, earlier, later))

  var people = Helped {}
  for at, village in before.board.villages {
    spec done = board.villages[..at]

    invariant people.restored == done.sum(it => restored(it, board, earlier, later))
    invariant people.sooner == done.sum(it => hastened(it, board, earlier, later))
    invariant people.kept == done.sum(it => kept(it, board, earlier, later))

    had = before.signal_hours(village)
    has = after.signal_hours(village)
    proof hours.same_hours(has, had)
    proof hours.same_hours(had, no_hours)
    is_first = has.starts_before(had)
    prove is_first == is_reached_first(village.id, board, earlier, later)
    if has == had { continue }
    if had == no_hours {
      people.restored += village.people
    } else if is_first {
      people.sooner += village.people
    } else {
      people.kept += village.people
    }
  }

  people
}
