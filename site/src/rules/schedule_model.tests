// A slow model of the schedule, from the owner's words. It tries every minute for every trip, and
// shares nothing with the schedule's code, so that one slip can't change both.
import ./board { Board }
import ./bookings { Booking }
import ./jobs { Job }
import ./outlook { Outlook }
import ./plan { make_plan }
import ./replay { people_by_hour }
import ./samples { noon }
import ./sites { Site, SiteId }

pub data Entry { team: Int?, job: Job, start: Int, end: Int }
pub data Model { entries: List<Entry> = [], unfit: List<Job> = [] }

pub fn modeled(board: Board) -> Model {
  var model = Model {}
  for at, team in board.teams {
    errand = team.errand else continue
    due = match errand.update {
      some(update) => update.made_at + 1m * update.minutes_left
      none => errand.sent_at + 1m * minutes_for(board, errand.job)
    }

    left = (due - noon) / 1m
    model.entries.push(Entry {
      team: at,
      job: errand.job,
      start: 0,
      end: if left > 0 { left } else { 60 },
    })
  }

  for site in board.sites {
    job = Job.repair(site.id)
    if site.stage != :assigned or model.entries.any(entry => entry.job == job) { continue }
    model.entries.push(Entry { team: none, job, start: 0, end: site.repair_hours * 60 })
  }

  steps = make_plan(Outlook(board, noon), 99).steps.filter(step => not step.is_blocked)
  var crews_alone = copy model
  for job in steps.flat_map(step => step.jobs()) {
    if job is not :refuel(_) { crews_alone.add_crew_work(board, job) }
  }

  for step in steps {
    for job in step.jobs() {
      if job is not :refuel(_) { model.add_crew_work(board, job) }
    }

    for job in step.jobs() {
      if job is :refuel(id) and crews_alone.could_bring_signal(board, id) {
        model.add_trips(board, job)
      }
    }
  }

  others = board.sites.filter(site => {
    site.power is :generator(_)
      and site.stage != :unreachable
      and not steps.any(step => step.jobs().has(:refuel(site.id)))
  })

  for site in others.sorted_by(site => model.first_dry(board, site) else (48 * 60)) {
    var tried = copy model
    tried.add_trips(board, :refuel(site.id))
    if tried.entries != model.entries and tried.people(board).sum() > model.people(board).sum() {
      model.entries = tried.entries
    }
  }

  model
}

// Signal has to get to the site, and on from there to someone, without going back through a site
// that it can only have come through.
fn Model.could_bring_signal(self, board: Board, id: SiteId) -> Bool {
  gateways = board.sites.filter(site => site.is_gateway and @is_sound(site))
  arriving = gateways.flat_map(site => @chains(board, [site.id])).filter(it => it.last() == id)
  not arriving.is_empty() and @chains(board, [id]).any(onward => {
    board.people_under(board.sites[Int(onward[onward.size - 1]) - 1]) > 0
      and not onward[1..].any(next => arriving.all(chain => chain.has(next)))
  })
}

// Every way that signal could go on from this chain of sites, with fuel everywhere.
fn Model.chains(self, board: Board, chain: [SiteId]) -> List<List<SiteId>> {
  var found: List<List<SiteId>> = [chain]
  for site in board.sites {
    is_linked = site.links.any(link => {
      link.source == chain.last()
        and (not link.is_cut or @ends_in_time(:mend(site.id, link.source)))
    })

    if is_linked and @is_sound(site) and not site.is_gateway and not chain.has(site.id) {
      found += @chains(board, chain + [site.id])
    }
  }

  found
}

fn Model.is_sound(self, site: Site) -> Bool {
  site.stage == :repaired or @ends_in_time(:repair(site.id))
}

fn Model.ends_in_time(self, job: Job) -> Bool {
  @entries.any(entry => entry.job == job and entry.end < 48 * 60)
}

// How many have signal in each hour.
pub fn Model.people(self, board: Board) -> List<Int> {
  people_by_hour(board, @entries.map(entry => Booking { job: entry.job, ends: entry.end }))
}

// The first minute in which a tank is dry, once the trucks that no other could beat have come.
fn Model.first_dry(self, board: Board, site: Site) -> Int? {
  job = Job.refuel(site.id)
  sent = @entries.filter(it => it.job == job).map(it => it.end)
  last_trip = sent.filter(end => end <= minutes_for(board, job)).max() else -1
  for minute, level in @gauge(site) {
    if minute > last_trip and level == (0, true) and not sent.has(minute) { return minute }
  }

  none
}

fn minutes_for(board: Board, job: Job) -> Int {
  site = board.sites[Int(job.site()) - 1]
  60 * match (job, site.power) {
    (:refuel(_), :generator(tank)) => tank.trip_hours
    (:mend(_, source), _) => site.links.filter(link => link.source == source)[0].repair_hours
    else => site.repair_hours
  }
}

fn Model.is_idle(self, team: Int, start: Int, end: Int) -> Bool {
  start >= 0 and @entries.all(it => it.team != team or it.end <= start or end <= it.start)
}

fn Model.add_crew_work(edit self, board: Board, job: Job) {
  for start in 0..48 * 60 {
    end = start + minutes_for(board, job)
    for at, team in board.teams {
      if team.kind == :crew and @is_idle(at, start, end) {
        @entries.push(Entry { team: at, job, start, end })
        return
      }
    }
  }

  @unfit.push(job)
}

// The fuel that's in the tank as each minute begins, before any delivery in that minute, and
// whether the generator is wanted in it.
pub fn Model.gauge(self, site: Site) -> List<(Int, Bool)> {
  :generator(tank) = site.power else panic("a site on the grid has no gauge")
  here = @entries.filter(entry => entry.job.site() == site.id)
  var fuel: Int = tank.fuel, is_running = site.stage == :repaired, levels = List<(Int, Bool)>()
  for minute in 0..48 * 60 {
    if here.any(it => it.end == minute and it.job is :repair(_)) { is_running = true }
    levels.push((fuel, is_running))
    if here.any(it => it.end == minute and it.job is :refuel(_)) { fuel = tank.tank_hours * 60 }
    if is_running and fuel > 0 { fuel -= 1 }
  }

  levels
}

fn Model.add_trips(edit self, board: Board, job: Job) {
  site = board.sites[Int(job.site()) - 1]
  :generator(tank) = site.power else panic("a site on the grid has no trips")
  length = minutes_for(board, job)
  minutes = List.filled_by(48 * 60, minute => minute)
  sent = @entries.filter(it => it.job == job).map(it => it.end)

  // No trip can come before one that's due within a trip's hours.
  var last_trip = sent.filter(end => end <= length).max() else -1
  loop {
    levels = @gauge(site)
    dry = minutes.first_where(
      minute => minute > last_trip and levels[minute] == (0, true) and not sent.has(minute)
    ) else return
    last_trip = max(last_trip, sent.filter(end => end <= dry).max() else -1)
    useful =
      minutes.filter(minute => minute > last_trip and levels[minute].0 < tank.tank_hours * 60)
    choices =
      useful.filter(minute => minute <= dry).reversed() + useful.filter(minute => minute > dry)
    end = choices.first_where(
      end => sent.has(end) or @idle_truck(board, end - length, end) is not none
    ) else {
      @unfit.push(job)
      return
    }

    last_trip = end
    if sent.has(end) { continue }
    @entries.push(Entry {
      team: @idle_truck(board, end - length, end),
      job,
      start: end - length,
      end,
    })
  }
}

fn Model.idle_truck(self, board: Board, start: Int, end: Int) -> Int? {
  for at, team in board.teams {
    if team.kind == :truck and @is_idle(at, start, end) { return at }
  }

  none
}
