// Gives the ranked jobs to the teams that there really are. Times are in minutes from now.
import ./agenda { Agenda }
import ./board { Board }
import ./bookings { Booking, hours_for, sent_job }
import ./hours { horizon }
import ./jobs { Job }
import ./lanes { Lane, Slot }
import ./outlook { Outlook }
import ./prospects { Prospects }
import ./repeats { without_repeats }
import ./sending { is_sendable, obstacle }
import ./sites { Site }
import ./tanks { dry_before, tank_at }
import ./teams { assigned_by_hand, kind_for }

const last_minute = horizon * 60 - 1

pub type Schedule {
  pub readonly board: Frozen<Board>,
  pub readonly now: Moment,
  pub readonly lanes: List<Lane>,
  pub readonly unfit: List<Job> = [],
}
  // Each team has one lane, which holds the job that it has been sent to until that's expected.
  claim @lanes.size == @board.teams.size
  claim every at, lane in @lanes {
    lane.team == @board.teams[at] and holds_sent_work(lane, @board, @now)
  }
  // All else is work that could be sent, which starts before hour 48 and is given its real hours.
  claim every lane in @lanes {
    every slot in lane.slots {
      if slot.is_sent { lane.team.is_on(slot.job) } else { is_real(slot, @board) }
    }
  }
  // No job has two crews, or one crew twice.
  claim has_one_crew_each(@lanes)

spec fn holds_sent_work(lane: Lane, board: Board, now: Moment) -> Bool {
  sent = sent_job(board, lane.team, now) else return true
  lane.slots.has(Slot { job: sent.job, start: 0, end: sent.expected_in(), is_sent: true })
}

spec fn is_real(slot: Slot, board: Board) -> Bool {
  is_sendable(board, slot.job)
    and takes(board, slot.job, slot.end - slot.start)
    and (if slot.job is :refuel(_) { slot.end } else { slot.start }) < horizon * 60
}

spec fn takes(board: Board, job: Job, minutes: Int) -> Bool {
  board.site(job.site()) is some(site)
    and hours_for(site, job) is some(hours)
    and minutes == hours * 60
}

spec fn has_one_crew_each(lanes: [Lane]) -> Bool {
  every first, lane in lanes {
    every second, other in lanes {
      every slot in lane.slots {
        every twin in other.slots {
          slot.job != twin.job or slot.job is :refuel(_) or (first == second and slot == twin)
        }
      }
    }
  }
}

// `order` may have been ranked for an earlier board, so a job that can't be sent now is passed
// over.
pub fn Schedule.new(present: Outlook, order: [Job]) -> Schedule {
  claim result.board == present.board and result.now == present.now()

  (board, now) = (present.board, present.now())
  lanes = board.teams.map(team => Lane(team, sent_job(board, team, now)))
  var schedule = Schedule { board, now, lanes }
  sendable = without_repeats(order, job => job).filter(job => obstacle(board, job) is none)

  // No crew waits for a truck, so their work is placed first. It decides where fuel is any use.
  var unfit = Set<Job>()
  for job in sendable {
    invariant schedule.board == board and schedule.now == now

    if job is not :refuel(_) and not schedule.place_crew_work(job) { unfit.add(job) }
  }

  prospects = Prospects(board, schedule.bookings())
  for job in sendable {
    invariant schedule.board == board and schedule.now == now

    :refuel(id) = job else continue
    at = board.position(id) else panic("work that can be sent has a site")
    if prospects.can_bring_signal(at) and not schedule.place_trips(board.sites[at]) {
      unfit.add(job)
    }
  }

  schedule.unfit = sendable.filter(job => unfit.has(job))

  // The ranking asks for no fuel where a repair would do instead, but that may come late or never.
  unasked = board.sites.filter(site => not order.has(:refuel(site.id)))
  var outlook = schedule.outlook(present)
  for site in unasked.sorted_by(
    site => tank_at(site, schedule.agenda_at(site))?.runs_dry else (last_minute + 1)
  ) {
    invariant schedule.board == board and schedule.now == now
    invariant outlook.board == board and outlook.now() == now and schedule.is_counted_in(outlook)

    schedule.offer_trips(site, edit outlook)
  }

  schedule
}

// Gives a site the trips that fit in the trucks' free time, if they add signal.
fn Schedule.offer_trips(edit self, site: Site, edit outlook: Outlook) {
  proved require @board.sites.has(site)
  proved require outlook.board == @board and outlook.now() == @now and @is_counted_in(outlook)
  claim @board == old @board and @now == old @now
  claim outlook.board == @board and outlook.now() == @now and @is_counted_in(outlook)

  // A trip that no step asked for never moves other work, and is never said not to fit.
  claim only_adds(:refuel(site.id), old @lanes, @lanes) and @unfit == old @unfit

  // It's scheduled only if its site's trips add signal.
  claim identical(self, old self) or outlook.person_hours() > (old outlook).person_hours()

  trip = Job.refuel(site.id)
  if obstacle(@board, trip) is not none { return }
  var tried = copy self
  _ = tried.place_trips(site)
  trips = tried.bookings_for(trip)
  if trips.is_empty() { return }
  fueled = outlook.with_more(booked: trips)
  proof keeps_listings(trip, @lanes, tried.lanes)
  if fueled.person_hours() > outlook.person_hours() { (self, outlook) = (tried, fueled) }
}

// Whether every slot stays as it was, and any new one is for this job.
spec fn only_adds(job: Job, before: [Lane], after: [Lane]) -> Bool {
  after.size == before.size and every at, lane in before {
    (every slot in lane.slots { after[at].slots.has(slot) })
      and every slot in after[at].slots { slot.job == job or lane.slots.has(slot) }
  }
}

proof fn keeps_listings(job: Job, before: [Lane], after: [Lane]) {
  require only_adds(job, before, after)
  claim every booking: Booking {
    spec was_listed = any lane in before { lists(lane.slots, booking) }
    spec is_listed = any lane in after { lists(lane.slots, booking) }
    is_listed == (was_listed or (booking.job == job and is_listed))
  }
}

// These two return whether all of the job fits.
fn Schedule.place_crew_work(edit self, job: Job) -> Bool {
  proved require job is not :refuel(_) and is_sendable(@board, job)
  claim @board == old @board and @now == old @now

  if @lanes.any(lane => lane.slots.any(slot => slot.job == job)) { return true }
  at = first_free_crew(@lanes) else return false
  start = @lanes[at].free_from()
  if start > last_minute { return false }
  site = @board.site(job.site()) else panic("work that can be sent has a site")
  length = (hours_for(site, job) else panic("work that can be sent has hours")) * 60
  @place(at, Slot { job, start, end: start + length })
  true
}

fn Schedule.place_trips(edit self, site: Site) -> Bool {
  spec trip = Job.refuel(site.id)
  proved require @board.sites.has(site) and is_sendable(@board, trip)
  claim @board == old @board and @now == old @now
  claim only_adds(trip, old @lanes, @lanes) and @unfit == old @unfit

  // A generator that doesn't start needs no fuel.
  var tank = tank_at(site, @agenda_at(site)) else return true
  length = tank.trip_length
  while tank.runs_dry <= last_minute {
    (at, end) = best_trip(@lanes, length, tank.full_until(), tank.runs_dry) else return false

    // No truck leaves if one that has been sent would be there as soon.
    if tank.next_awaited() is some(expected) and expected <= min(end, last_minute) {
      tank.fill(expected)
      continue
    }

    if end > last_minute { return false }
    @place(at, Slot { job: :refuel(site.id), start: end - length, end })
    tank.fill(end)
  }

  true
}

fn Schedule.place(edit self, at: Size, slot: Slot) {
  proved require at < @lanes.size and @lanes[at].is_free(slot.start, slot.end)
  proved require kind_for(slot.job) == @lanes[at].team.kind
  proved require not slot.is_sent and is_real(slot, @board)
  proved require slot.job is :refuel(_) or every lane in @lanes {
    every other in lane.slots { other.job != slot.job }
  }

  claim @board == old @board and @now == old @now
  claim only_adds(slot.job, old @lanes, @lanes) and @unfit == old @unfit

  @lanes[at].add(slot)
}

fn first_free_crew(lanes: [Lane]) -> Size? {
  claim (result is none) == lanes.all(lane => lane.team.kind != :crew)
  claim if result is some(at) { at < lanes.size and lanes[at].team.kind == :crew }

  var first: Size? = none, soonest = 0
  for at, lane in lanes {
    if lane.team.kind == :crew and (first is none or lane.free_from() < soonest) {
      (first, soonest) = (at, lane.free_from())
    }
  }

  first
}

// The truck to take, and when it arrives. That's the latest that's in time, or else the earliest.
fn best_trip(lanes: [Lane], length: Int, full_until: Int, dry: Int) -> (Size, Int)? {
  require length > 0
  claim if result is some((at, end)) {
    at < lanes.size and lanes[at].team.kind == :truck and lanes[at].is_free(end - length, end)
  }

  var best: (Size, Int)? = none
  for at, lane in lanes {
    if lane.team.kind != :truck { continue }
    end = match lane.latest_arrival(length, dry) {
      some(in_time) if in_time > full_until => in_time
      else => lane.earliest_arrival(length, dry)
    }

    if best is some((_, rival)) and not is_better(end, rival, dry) { continue }
    best = (at, end)
  }

  best
}

fn is_better(arrival: Int, rival: Int, dry: Int) -> Bool {
  if rival <= dry { rival < arrival <= dry } else { arrival < rival }
}

// The repairs that were put in Crew assigned with no team. They count as starting now.
pub fn Schedule.by_hand(self) -> List<Slot> {
  assigned_by_hand(@board.teams, @board.sites)
    .map(site => Slot { job: :repair(site.id), start: 0, end: site.repair_hours * 60 })
}

fn Schedule.bookings(self) -> List<Booking> {
  as_bookings(@lanes.flat_map(lane => copy lane.slots) + @by_hand())
}

fn Schedule.bookings_for(self, job: Job) -> List<Booking> {
  claim every booking: Booking {
    result.has(booking)
      == (booking.job == job and any lane in @lanes { lists(lane.slots, booking) })
  }

  as_bookings(@lanes.flat_map(lane => lane.slots.filter(slot => slot.job == job)))
}

// The listed work that bears on a site's fuel.
fn Schedule.agenda_at(self, site: Site) -> Agenda {
  here = @lanes.flat_map(lane => lane.slots.filter(slot => slot.job.site() == site.id))
  by_hand = if site.stage == :assigned { @by_hand() } else { List<Slot>() }
  Agenda { now: @now, booked: as_bookings(here + by_hand) }
}

pub fn as_bookings(slots: [Slot]) -> List<Booking> {
  slots.map(slot => Booking { job: slot.job, ends: slot.end })
}

// Who has signal if all that's listed ends when it says, and nothing else is done.
pub fn Schedule.outlook(self, present: Outlook) -> Outlook {
  claim result.board == present.board and result.now() == present.now() and @is_counted_in(result)

  present.with_only(@bookings())
}

// Whether an outlook counts on exactly the work that's listed.
spec fn Schedule.is_counted_in(self, outlook: Outlook) -> Bool {
  outlook.agenda.started.is_empty() and every booking: Booking {
    outlook.agenda.booked.has(booking)
      == (lists(@by_hand(), booking) or any lane in @lanes { lists(lane.slots, booking) })
  }
}

spec fn lists(slots: [Slot], booking: Booking) -> Bool {
  any slot in slots { slot.job == booking.job and slot.end == booking.ends }
}

// The minutes from now on for which a tank stands dry, before this trip fills it.
pub fn Schedule.dry_spell(self, trip: Slot) -> Int {
  :refuel(id) = trip.job else return 0
  site = @board.site(id) else panic("listed work has a site")
  dry_before(trip.end, site, @agenda_at(site))
}
