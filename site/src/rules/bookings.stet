// Work that ends at a known time, because it has been sent or scheduled.
import ./board { Board }
import ./hours { horizon }
import ./jobs { Job }
import ./sites { Site, WholeHours, max_hours }
import ./teams { Errand, Team }
import ./trips { is_prompt }

// One repair, link fix or trip, which ends so many minutes from now. It starts before hour 48.
pub data Booking { job: Job, ends: Int } where 0 < ends <= (horizon + max_hours) * 60

pub fn end_of(booked: [Booking], job: Job) -> Int? {
  booked.first_where(booking => booking.job == job)?.ends
}

// How long a job holds a team. For fuel, that's one trip.
pub fn hours_for(site: Site, job: Job) -> WholeHours? {
  match job {
    :repair(_) => site.repair_hours
    :refuel(_) => if site.power is :generator(generator) { generator.trip_hours } else { none }
    :mend(_, source) => site.links.first_where(link => link.source == source)?.repair_hours
  }
}

// A team that's out. `due_in` is in minutes, and goes on counting down past 0.
pub data Sent { team: Team, job: Job, sent_at: Moment, due_in: Int }

pub fn Sent.is_overdue(self) -> Bool { @due_in <= 0 }

pub fn Sent.expected_in(self) -> Int {
  if @is_overdue() { 60 } else { @due_in }
}

pub fn sent_job(board: Board, team: Team, now: Moment) -> Sent? {
  claim (result is none) == (team.errand is none)

  // Sent work is due when its update says, whatever its hours, or else those hours after sending.
  claim if result is some(sent) and team.errand is some(errand) {
    sent.team == team
      and sent.job == errand.job
      and sent.sent_at == min(errand.sent_at, now)
      and board.site(errand.job.site()) is some(site)
      and hours_for(site, errand.job) is some(hours)
      and sent.due_in == match errand.update {
        some(update) => update.minutes_left - minutes_since(update.made_at, now)
        none => hours * 60 - minutes_since(errand.sent_at, now)
      }
  }

  // No clock puts it further off than the time that was typed.
  claim if result is some(sent) and team.errand?.update is some(update) {
    sent.due_in <= update.minutes_left
  }

  Errand { job, sent_at, update, .. } = try team.as_of(now).errand
  site = board.site(job.site()) else panic("a team is freed when its site is removed")
  hours = hours_for(site, job) else panic("a team is freed when its job ends")
  due_in = match update {
    some(latest) => latest.minutes_left - (now - latest.made_at) / 1m
    none => hours * 60 - (now - sent_at) / 1m
  }

  Sent { team, job, sent_at, due_in }
}

spec fn minutes_since(moment: Moment, now: Moment) -> Int {
  max(0, now.micros() - moment.micros()) / 60_000_000
}

pub fn sent_work(board: Board, now: Moment) -> List<Sent> {
  board.teams.filter_map(team => sent_job(board, team, now))
}

// The position of the team that's due first on this job. In a tie, it's the one that left first.
pub fn first_due(board: Board, job: Job, now: Moment) -> Size? {
  spec teams = board.teams
  claim (result is none) == teams.all(team => not team.is_on(job))
  claim if result is some(first) {
    first < teams.size and teams[first].is_on(job) and every at, other in teams {
      if other.is_on(job) and at != first { goes_before(board, first, at, now) }
    }
  }

  // Trips whose times weren't updated end in the order that they left.
  claim if result is some(first) and teams[first].errand is some(errand) and errand.update is none {
    every other in teams {
      if other.errand is some(later) and later.job == job and later.update is none {
        errand.sent_at <= later.sent_at
      }
    }
  }

  var first: Size? = none, soonest = (0, now)
  for at, team in board.teams {
    invariant (first is none) == teams[..at].all(other => not other.is_on(job))
    invariant if first is some(best) {
      best < at
        and teams[best].is_on(job)
        and teams[best].errand?.sent_at == soonest.1
        and sent_job(board, teams[best], now)?.due_in == soonest.0
        and every other in 0..at {
          if teams[other].is_on(job) and other != best { goes_before(board, best, other, now) }
        }
    }

    errand = team.errand else continue
    if errand.job != job { continue }
    sent = sent_job(board, team, now) else panic("a team with an errand has been sent")
    if first is none or (sent.due_in, errand.sent_at) < soonest {
      (first, soonest) = (at, (sent.due_in, errand.sent_at))
    }
  }

  first
}

spec fn goes_before(board: Board, first: Int, second: Int, now: Moment) -> Bool {
  (some(one), some(other)) = (board.teams.get(first), board.teams.get(second)) else return false
  (some(a), some(b)) = (sent_job(board, one, now), sent_job(board, other, now)) else return false
  (some(a_errand), some(b_errand)) = (one.errand, other.errand) else return false
  (a.due_in, a_errand.sent_at, first) < (b.due_in, b_errand.sent_at, second)
}

// The sent work as the ranking counts on it. Like any job that outlasts the horizon, it's given the
// last hour, or else a slow truck would keep the repairs that need its fuel out of the ranking.
pub fn counted_on(board: Board, now: Moment) -> List<Booking> {
  claim every booking: Booking {
    result.has(booking) == any team in board.teams {
      sent_job(board, team, now) is some(sent)
        and booking.job == sent.job
        and booking.ends == if sent.due_in <= 0 { 60 } else { min(sent.due_in, 47 * 60) }
    }
  }

  // Only an update can make a truck that has left slower than sending another.
  claim every site in board.sites {
    is_prompt(site, result) or any team in board.teams {
      team.is_on(:refuel(site.id)) and team.errand?.update is not none
    }
  }

  sent_work(board, now)
    .map(sent => Booking { job: sent.job, ends: min(sent.expected_in(), (horizon - 1) * 60) })
}
