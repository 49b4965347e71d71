// Which work a team can be sent to.
import ./board { Board }
import ./jobs { Job }
import ./liveness { is_connected, is_live }

pub type Obstacle = team_gone | team_is_out | wrong_kind | not_needed | unreachable | under_way

// The work is there to be done and can be reached, and if it's for a crew, it has none yet.
pub spec fn is_sendable(board: Board, job: Job) -> Bool {
  any site in board.sites {
    site.id == job.site() and site.stage != :unreachable and match job {
      :repair(_) => site.stage == :assessed
      :refuel(_) => site.power is :generator(_)
      :mend(_, source) => (any link in site.links { link.source == source and link.is_cut })
        and (every other in board.sites { other.id != source or other.stage != :unreachable })
        and every team in board.teams { not team.is_on(job) }
    }
  }
}

// Why no team can be sent to a job.
pub fn obstacle(board: Board, job: Job) -> Obstacle? {
  claim (result is none) == is_sendable(board, job)

  site = board.site(job.site()) else return :not_needed
  if site.stage == :unreachable { return :unreachable }
  match job {
    :repair(_) if site.stage == :repaired => :not_needed
    :repair(_) if site.stage == :assigned => :under_way
    :refuel(_) if site.power is :grid => :not_needed
    :mend(_, source) if not site.links.any(link => link.source == source and link.is_cut) =>
      :not_needed
    :mend(_, source) if board.site(source)?.stage == :unreachable => :unreachable
    :mend(_, _) if board.teams.any(team => team.is_on(job)) => :under_way
    else => none
  }
}

// Whether two boards differ only in what has no bearing on signal at this moment.
spec fn is_wired_alike(board: Board, other: Board, now: Moment) -> Bool {
  board.sites.size == other.sites.size and every at, site in board.sites {
    twin = other.sites[at]
    (site.id, site.is_gateway) == (twin.id, twin.is_gateway)
      and site.links == twin.links
      and (site.stage == :repaired and site.has_power(now))
        == (twin.stage == :repaired and twin.has_power(now))
  }
}

pub proof fn keeps_signal(board: Board, other: Board, now: Moment) {
  require is_wired_alike(board, other, now)
  claim every at in 0..board.sites.size { is_live(board, at, now) == is_live(other, at, now) }

  prove every length: Int { has_same_paths(board, other, now, length) } by {
    keeps_paths(board, other, now, length)
  }
}

spec fn has_same_paths(board: Board, other: Board, now: Moment, length: Int) -> Bool {
  every at: Int {
    is_connected(board, at, now, length) == is_connected(other, at, now, length)
  }
}

proof fn keeps_paths(board: Board, other: Board, now: Moment, length: Int) {
  require is_wired_alike(board, other, now)
  claim has_same_paths(board, other, now, length)

  if length > 0 { keeps_paths(board, other, now, length - 1) }
}
