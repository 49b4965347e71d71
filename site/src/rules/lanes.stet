// Each team's work, the gaps that are left in it, and which team has the best gap for a job. Times
// are in minutes from now.
import ./bookings { Sent }
import ./jobs { Job }
import ./teams { Team, kind_for }

pub data Slot { job: Job, start: Int, end: Int, is_sent: Bool = false } where 0 <= start < end

pub type Lane { pub readonly team: Team, pub readonly slots: List<Slot> }
  // A team never has two jobs at once, or one that's not of its kind.
  claim every later in 0..@slots.size {
    every earlier in 0..later { @slots[earlier].end <= @slots[later].start }
  }
  claim every slot in @slots { kind_for(slot.job) == @team.kind }

// Sent work holds its team until it's expected.
pub fn Lane.new(team: Team, sent: Sent?) -> Lane {
  proved require if sent is some(out) { kind_for(out.job) == team.kind }

  out = sent else return Lane { team, slots: [] }
  Lane { team, slots: [Slot { job: out.job, start: 0, end: out.expected_in(), is_sent: true }] }
}

pub spec fn Lane.is_free(self, start: Int, end: Int) -> Bool {
  start >= 0 and every slot in @slots { slot.end <= start or end <= slot.start }
}

// When the last of its work ends.
pub fn Lane.free_from(self) -> Int {
  claim result >= 0 and every slot in @slots { slot.end <= result }
  claim result == 0 or any slot in @slots { slot.end == result }

  @slots.last()?.end else 0
}

// The latest that a trip of this length can arrive, without arriving after `due`.
pub fn Lane.latest_arrival(self, length: Int, due: Int) -> Int? {
  require length > 0
  claim if result is some(end) { end <= due and @is_free(end - length, end) }
  claim every other: Int {
    if other <= due and @is_free(other - length, other) { result is some(end) and other <= end }
  }

  var end = due
  for slot in reverse @slots {
    // The trip is moved back only past times at which it would clash.
    invariant every other: Int {
      if end < other <= due { not @is_free(other - length, other) }
    }

    if slot.end <= end - length { break }
    end = min(end, slot.start)
  }

  if end >= length { end } else { none }
}

// The earliest that it can arrive, from `due` on.
pub fn Lane.earliest_arrival(self, length: Int, due: Int) -> Int {
  require length > 0
  claim result >= due and @is_free(result - length, result)
  claim every other: Int {
    if due <= other < result { not @is_free(other - length, other) }
  }

  var end = max(due, length)
  for slot in @slots {
    if end <= slot.start { break }
    end = max(end, slot.end + length)
  }

  end
}

pub fn Lane.add(edit self, slot: Slot) {
  proved require @is_free(slot.start, slot.end) and kind_for(slot.job) == @team.kind

  // Nothing that's placed is moved.
  claim @team == old @team
  claim every other: Slot {
    @slots.has(other) == (other == slot or (old @slots).has(other))
  }

  @slots.insert(@slots.find_where(other => other.start >= slot.end) else @slots.size, slot)
}

// In a tie, these two take the team that's listed first.
pub fn first_free_crew(lanes: [Lane]) -> Size? {
  claim (result is none) == lanes.all(lane => lane.team.kind != :crew)
  claim if result is some(at) { at < lanes.size and lanes[at].team.kind == :crew }

  var first: Size? = none, soonest = 0
  for at, lane in lanes {
    if lane.team.kind == :crew and (first is none or lane.free_from() < soonest) {
      (first, soonest) = (at, lane.free_from())
    }
  }

  first
}

// The truck to take, and when it arrives. That's the latest that's in time, or else the earliest.
pub fn best_trip(lanes: [Lane], length: Int, full_until: Int, dry: Int) -> (Size, Int)? {
  require length > 0
  claim if result is some((at, end)) {
    at < lanes.size and lanes[at].team.kind == :truck and lanes[at].is_free(end - length, end)
  }

  var best: (Size, Int)? = none
  for at, lane in lanes {
    if lane.team.kind != :truck { continue }
    end = match lane.latest_arrival(length, dry) {
      some(in_time) if in_time > full_until => in_time
      else => lane.earliest_arrival(length, dry)
    }

    if best is some((_, rival)) and not is_better(end, rival, dry) { continue }
    best = (at, end)
  }

  best
}

fn is_better(arrival: Int, rival: Int, dry: Int) -> Bool {
  if rival <= dry { rival < arrival <= dry } else { arrival < rival }
}
