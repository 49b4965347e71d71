// Gives the ranked jobs to the teams that there really are. Times are in minutes from now.
import ./agenda { Agenda }
import ./board { Board }
import ./bookings { Booking, hours_for, sent_job }
import ./hours { horizon }
import ./jobs { Job }
import ./lanes { Lane, Slot, best_trip, first_free_crew }
import ./outlook { Outlook }
import ./prospects { Prospects }
import ./repeats { without_repeats }
import ./schedule_spec {
  has_one_crew_each, holds_sent_work, is_counted_in, is_real, keeps_listings, lists, only_adds,
}
import ./sending { is_sendable, obstacle }
import ./sites { Site }
import ./tanks { dry_before, tank_at }
import ./teams { assigned_by_hand, kind_for }

const last_minute = horizon * 60 - 1

pub type Schedule {
  pub readonly board: Frozen<Board>,
  pub readonly now: Moment,
  pub readonly lanes: List<Lane>,
  pub readonly unfit: List<Job> = [],
}
  // Each team has one lane, which holds the job that it has been sent to until that's expected.
  claim @lanes.size == @board.teams.size
  claim every at, lane in @lanes {
    lane.team == @board.teams[at] and holds_sent_work(lane, @board, @now)
  }
  // All else is work that could be sent, which starts before hour 48 and is given its real hours.
  claim every lane in @lanes {
    every slot in lane.slots {
      if slot.is_sent { lane.team.is_on(slot.job) } else { is_real(slot, @board) }
    }
  }
  // No job has two crews, or one crew twice.
  claim has_one_crew_each(@lanes)

// `order` may have been ranked for an earlier board, so a job that can't be sent now is passed
// over.
pub fn Schedule.new(present: Outlook, order: [Job]) -> Schedule {
  claim result.board == present.board and result.now == present.now()

  (board, now) = (present.board, present.now())
  lanes = board.teams.map(team => Lane(team, sent_job(board, team, now)))
  var schedule = Schedule { board, now, lanes }
  sendable = without_repeats(order, job => job).filter(job => obstacle(board, job) is none)

  // No crew waits for a truck, so their work is placed first. It decides where fuel is any use.
  unfit_work = schedule.assign_crews(sendable)
  unfit_fuel = schedule.assign_trucks(sendable)
  schedule.unfit = sendable.filter(job => unfit_work.has(job) or unfit_fuel.has(job))

  // The ranking asks for no fuel where a repair would do instead, but that may come late or never.
  schedule.use_free_trucks(present, board.sites.filter(site => not order.has(:refuel(site.id))))
  schedule
}

// These two each take their own kind of the jobs, and return those that don't fit.
fn Schedule.assign_crews(edit self, jobs: [Job]) -> Set<Job> {
  proved require every job in jobs { is_sendable(@board, job) }
  claim @board == old @board and @now == old @now

  var unfit = Set<Job>()
  for job in jobs {
    if job is not :refuel(_) and not @place_crew_work(job) { unfit.add(job) }
  }

  unfit
}

fn Schedule.assign_trucks(edit self, jobs: [Job]) -> Set<Job> {
  proved require every job in jobs { is_sendable(@board, job) }
  claim @board == old @board and @now == old @now

  (board, prospects) = (copy @board, Prospects(@board, @bookings()))
  var unfit = Set<Job>()
  for job in jobs {
    :refuel(id) = job else continue
    at = board.position(id) else panic("work that can be sent has a site")
    if prospects.can_bring_signal(at) and not @place_trips(board.sites[at]) { unfit.add(job) }
  }

  unfit
}

// Tries each of the sites once, soonest dry first.
fn Schedule.use_free_trucks(edit self, present: Outlook, sites: [Site]) {
  proved require present.board == @board and present.now() == @now
  proved require every site in sites { @board.sites.has(site) }
  claim @board == old @board and @now == old @now

  soonest_dry =
    sites.sorted_by(site => tank_at(site, @agenda_at(site))?.runs_dry else (last_minute + 1))
  var outlook = @outlook(present)
  for site in soonest_dry { @offer_trips(site, edit outlook) }
}

// Gives a site the trips that fit in the trucks' free time, if they add signal.
fn Schedule.offer_trips(edit self, site: Site, edit outlook: Outlook) {
  proved require @board.sites.has(site)
  proved require outlook.board == @board and outlook.now() == @now and is_counted_in(self, outlook)
  claim @board == old @board and @now == old @now
  claim outlook.board == @board and outlook.now() == @now and is_counted_in(self, outlook)

  // A trip that no step asked for never moves other work, and is never said not to fit.
  claim only_adds(:refuel(site.id), old @lanes, @lanes) and @unfit == old @unfit

  // It's scheduled only if its site's trips add signal.
  claim identical(self, old self) or outlook.person_hours() > (old outlook).person_hours()

  trip = Job.refuel(site.id)
  if obstacle(@board, trip) is not none { return }
  var tried = copy self
  _ = tried.place_trips(site)
  trips = tried.bookings_for(trip)
  if trips.is_empty() { return }
  fueled = outlook.with_more(booked: trips)
  proof keeps_listings(trip, @lanes, tried.lanes)
  if fueled.person_hours() > outlook.person_hours() { (self, outlook) = (tried, fueled) }
}

// These two return whether all of the job fits.
fn Schedule.place_crew_work(edit self, job: Job) -> Bool {
  proved require job is not :refuel(_) and is_sendable(@board, job)
  claim @board == old @board and @now == old @now

  if @lanes.any(lane => lane.slots.any(slot => slot.job == job)) { return true }
  at = first_free_crew(@lanes) else return false
  start = @lanes[at].free_from()
  if start > last_minute { return false }
  site = @board.site(job.site()) else panic("work that can be sent has a site")
  length = (hours_for(site, job) else panic("work that can be sent has hours")) * 60
  @place(at, Slot { job, start, end: start + length })
  true
}

fn Schedule.place_trips(edit self, site: Site) -> Bool {
  spec trip = Job.refuel(site.id)
  proved require @board.sites.has(site) and is_sendable(@board, trip)
  claim @board == old @board and @now == old @now
  claim only_adds(trip, old @lanes, @lanes) and @unfit == old @unfit

  // A generator that doesn't start needs no fuel.
  var tank = tank_at(site, @agenda_at(site)) else return true
  length = tank.trip_length
  while tank.runs_dry <= last_minute {
    (at, end) = best_trip(@lanes, length, tank.full_until(), tank.runs_dry) else return false

    // No truck leaves if one that has been sent would be there as soon.
    if tank.next_awaited() is some(expected) and expected <= min(end, last_minute) {
      tank.fill(expected)
      continue
    }

    if end > last_minute { return false }
    @place(at, Slot { job: :refuel(site.id), start: end - length, end })
    tank.fill(end)
  }

  true
}

fn Schedule.place(edit self, at: Size, slot: Slot) {
  proved require at < @lanes.size and @lanes[at].is_free(slot.start, slot.end)
  proved require kind_for(slot.job) == @lanes[at].team.kind
  proved require not slot.is_sent and is_real(slot, @board)
  proved require slot.job is :refuel(_) or every lane in @lanes {
    every other in lane.slots { other.job != slot.job }
  }

  claim @board == old @board and @now == old @now
  claim only_adds(slot.job, old @lanes, @lanes) and @unfit == old @unfit

  @lanes[at].add(slot)
}

// The repairs that were put in Crew assigned with no team. They count as starting now.
pub fn Schedule.by_hand(self) -> List<Slot> {
  assigned_by_hand(@board.teams, @board.sites)
    .map(site => Slot { job: :repair(site.id), start: 0, end: site.repair_hours * 60 })
}

fn Schedule.bookings(self) -> List<Booking> {
  as_bookings(@lanes.flat_map(lane => copy lane.slots) + @by_hand())
}

fn Schedule.bookings_for(self, job: Job) -> List<Booking> {
  claim every booking: Booking {
    result.has(booking)
      == (booking.job == job and any lane in @lanes { lists(lane.slots, booking) })
  }

  as_bookings(@lanes.flat_map(lane => lane.slots.filter(slot => slot.job == job)))
}

// The listed work that bears on a site's fuel.
fn Schedule.agenda_at(self, site: Site) -> Agenda {
  here = @lanes.flat_map(lane => lane.slots.filter(slot => slot.job.site() == site.id))
  by_hand = if site.stage == :assigned { @by_hand() } else { List<Slot>() }
  Agenda { now: @now, booked: as_bookings(here + by_hand) }
}

pub fn as_bookings(slots: [Slot]) -> List<Booking> {
  slots.map(slot => Booking { job: slot.job, ends: slot.end })
}

// Who has signal if all that's listed ends when it says, and nothing else is done.
pub fn Schedule.outlook(self, present: Outlook) -> Outlook {
  claim result.board == present.board
    and result.now() == present.now()
    and is_counted_in(self, result)

  present.with_only(@bookings())
}

// The minutes from now on for which a tank stands dry, before this trip fills it.
pub fn Schedule.dry_spell(self, trip: Slot) -> Int {
  :refuel(id) = trip.job else return 0
  site = @board.site(id) else panic("listed work has a site")
  dry_before(trip.end, site, @agenda_at(site))
}
