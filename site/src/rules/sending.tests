import json
import ./board { SendingEnded }
import ./drafts { Draft }
import ./samples { board_of, generator, noon, tower, with_sent, with_teams, with_update }
import ./sites { Site, SiteId, Stage }
import ./teams { Errand }

const hub = SiteId(1)
const hill = SiteId(2)
const isle = SiteId(3)
const cape = SiteId(4)

fn valley() -> Board {
  board = board_of([
    tower("Hub", power: generator(60), is_gateway: true),
    tower("Hill", stage: :assessed, fed_by: [1]),
    tower("Isle", cut_from: [1, 4]),
    tower("Cape", stage: :unreachable, cut_from: [1], power: generator(0)),
    tower("By hand", stage: :assigned),
  ])
  with_teams(board, crews: ["Agila", "Lawin", "Maya"], trucks: ["Tanker", "Bowser"])
}

// Maya is free, and Bowser left for Hub before Tanker did.
fn all_out() -> Board {
  repairing = with_sent(with_sent(valley(), 1, :repair(hill)), 2, :mend(isle, hub))
  with_sent(with_sent(repairing, 5, :refuel(hub)), 4, :refuel(hub), at: noon + 1m)
}

fn free_teams(board: Board) -> List<Text> {
  board.teams.filter(team => team.errand is none).map(team => team.name)
}

test "sending is refused for the right reason" {
  var board = with_sent(with_sent(valley(), 1, :repair(hill)), 2, :mend(isle, hub))
  expect board.sites[1].stage == :assigned

  (team, job, reason) = each(
    (0, Job.mend(isle, hub), Obstacle.team_is_out),
    (2, Job.refuel(hub), Obstacle.wrong_kind),
    (3, Job.repair(hill), Obstacle.wrong_kind),
    (2, Job.repair(hill), Obstacle.under_way),
    (2, Job.repair(SiteId(5)), Obstacle.under_way),
    (2, Job.mend(isle, hub), Obstacle.under_way),
    (2, Job.repair(cape), Obstacle.unreachable),
    (2, Job.mend(isle, cape), Obstacle.unreachable),
    (2, Job.mend(cape, hub), Obstacle.unreachable),
    (3, Job.refuel(cape), Obstacle.unreachable),
    (2, Job.repair(hub), Obstacle.not_needed),
    (2, Job.mend(hill, hub), Obstacle.not_needed),
    (3, Job.refuel(hill), Obstacle.not_needed),
  )
  var found: Obstacle? = none
  board.send(board.teams[team].id, job, noon) catch refused { found = refused }
  expect found == reason
}

test "a repair's crew is freed when its card leaves Crew assigned, and only then" {
  var board = all_out()
  stage = each(Stage.all)
  if each(false, true) {
    board.set_stage(hill, stage, noon)
  } else {
    board.update_site(Site { ..board.sites[1], stage, name: "Renamed" })
  }

  expect free_teams(board) == if stage == :assigned { ["Maya"] } else { ["Agila", "Maya"] }
}

test "any other change that ends a job frees its team" {
  var board = all_out()
  freed: List<Text> = match each(0..5) {
    0 => {
      board.mend_link(isle, hub)
      ["Lawin", "Maya"]
    }
    1 => {
      board.update_site(Site { ..board.sites[2], links: [] })
      ["Lawin", "Maya"]
    }
    2 => {
      board.update_site(Site { ..board.sites[0], power: :grid })
      ["Maya", "Tanker", "Bowser"]
    }
    3 => {
      board.remove_site(hub)
      ["Lawin", "Maya", "Tanker", "Bowser"]
    }
    else => {
      board.mend_link(isle, cape)
      ["Maya"]
    }
  }

  expect free_teams(board) == freed
}

test "a delivery ends the site's earliest trip" {
  var board = all_out()
  board.refuel(hub, noon + 2h)
  expect free_teams(board) == ["Maya", "Bowser"]
}

test "a delivery ends the trip that's due first, or in a tie the one that left first" {
  // Bowser is due at 2:00 and Tanker at 2:01, until one of them is updated at 1:00.
  (truck, left, freed) =
    each((4, 59m, "Tanker"), (4, 60m, "Bowser"), (5, 61m, "Bowser"), (5, 62m, "Tanker"))
  var board = with_update(all_out(), truck, left, at: noon + 1h)

  // That holds when both are overdue too.
  board.refuel(hub, noon + each(1h, 9h))
  expect free_teams(board) == ["Maya", freed]
}

test "with the clock behind, a delivery still ends the trip that left first" {
  var board = all_out()
  board.refuel(hub, noon - 5h)
  expect free_teams(board) == ["Maya", "Bowser"]
}

test "a recall frees the team and reopens its job, unless it has moved on to another" {
  var board = all_out()
  board.recall(board.teams[1].id, :repair(hill), noon)
  expect board == all_out()
  board.recall(board.teams[0].id, :repair(hill), noon)
  expect free_teams(board) == ["Agila", "Maya"] and board.sites[1].stage == :assessed
}

test "teams keep their jobs on a board that's given new ids" {
  next = all_out().replacing(valley())
  ids = next.sites.map(site => site.id)
  expect next.teams.map(team => team.errand?.job)
    == [:repair(ids[1]), :mend(ids[2], ids[0]), none, :refuel(ids[0]), :refuel(ids[0])]
  expect Int(ids[0]) == 11
}

test "a file can't put a team on a job that Send couldn't have left it on" {
  sound = json.decode<Draft>(json.encode(all_out()))
  expect sound.fault() is none

  var draft = copy sound
  job = each(
    Job.repair(hill),
    Job.repair(hub),
    Job.repair(SiteId(99)),
    Job.refuel(hub),
    Job.mend(hill, hub),
  )
  draft.teams[2].errand = Errand { job, sent_at: noon }
  expect draft.fault() is some(:bad_errand(_))
}

test "a time can't be updated once its sending has ended, even if the same one follows at once" {
  // A board that's been given new ids has errands with none, like an older one.
  var board = if each(false, true) { all_out().replacing(valley()) } else { all_out() }
  bowser = copy board.teams[4]
  seen = bowser.errand else panic("Bowser is out")
  board.recall(bowser.id, seen.job, noon)
  expect board.update_time(bowser.id, seen, 120, noon) fails SendingEnded {}
  board.send(bowser.id, seen.job, noon)
  expect board.update_time(bowser.id, seen, 120, noon) fails SendingEnded {}
}

test "a sending is still the same one after another update, or after its time is counted from now" {
  seen = all_out().teams[0].errand else panic("Agila is out")
  var board = with_update(all_out(), 1, 5h).as_of(noon - 1h)
  board.update_time(board.teams[0].id, seen, 120, noon)
  expect board.teams[0].errand?.update?.minutes_left == 120
}

test "an update is saved and given new ids with its board, but not one that's out of range" {
  board = with_update(all_out(), 1, 72h)
  saved = json.encode(board)
  expect json.try_decode<Board>(saved) == board
  expect board.replacing(valley()).teams[0].errand?.update?.minutes_left == 4320
  expect json.try_decode<Board>(saved.replace("4320", each("0", "4321"))) is none
}
