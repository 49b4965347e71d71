// Who has signal in each of the next 48 hours, if an agenda's work is done and no other.
import ./agenda { Agenda }
import ./board { Board }
import ./bookings { Booking }
import ./coverage { Coverage, is_served }
import ./hours { Hour, Hours, horizon, no_hours }
import ./jobs { Job }
import ./liveness {
  gain, gets_signal, hours_served, is_connected, is_live, latest_now, people_served, service,
  will_be_live, will_carry, will_connect, will_have_signal, will_work,
}
import ./network { Node, arrives, has_path }
import ./sites { Site, SiteId, Village }
import ./uptime { describes, node_for }

pub type Outlook {
  pub readonly board: Frozen<Board>,
  pub readonly agenda: Agenda,
  pub readonly nodes: List<Node>,
  pub readonly live: List<Hours>,  // These are in the order of the board's sites.
  pub readonly coverage: Coverage,
}
  // Every figure comes from one reading of each tank, which is never in the future.
  claim not @board.is_read_after(@now())
    and not @board.is_sent_after(@now())
    and @now() <= latest_now
  claim describes_all(@nodes, @board, @agenda) and @live.size == @board.sites.size
  // Exactly the connected sites are live now, whatever jobs have been started.
  claim every at in 0..@live.size { @live[at].has(0) == is_live(@board, at, @now()) }
  // So a site is dark only for want of a repair, of power or of a link from a live site.
  claim every at, site in @board.sites {
    @live[at].has(0)
      == (site.stage == :repaired and site.has_power(@now()) and gets_signal(@board, site, @now()))
  }
  // In each later hour, exactly those are live that the agenda's work would leave connected.
  claim every at in 0..@live.size {
    every hour in 0..horizon {
      @live[at].has(hour) == will_be_live(@board, @agenda.as_spec(), at, hour)
    }
  }
  // With no jobs, the forecast for an hour is just what the board will show when that hour comes.
  claim if @agenda.is_empty() {
    every at in 0..@live.size {
      every hour in 0..horizon {
        @live[at].has(hour) == is_live(@board, at, @now() + 1h * hour)
      }
    }
  }
  // A village has signal exactly when a live site serves it.
  claim every village in @board.villages {
    every hour in 0..horizon {
      @coverage.hours(village.id).has(hour) == is_served(village.id, hour, @board.sites, @live)
    }
  }

// What happens if nobody does anything.
pub fn Outlook.new(recorded: Board, now: Moment) -> Outlook {
  require now <= latest_now
  claim result.board == recorded.as_of(now) and result.agenda == Agenda { now }

  (board, agenda) = (recorded.as_of(now), Agenda { now })
  nodes = board.sites.map(site => node_for(board, site, agenda))
  work_out(Frozen.of(board), agenda, nodes)
}

pub fn Outlook.now(self) -> Moment { @agenda.now }

// The same board, if this work is done and no other.
pub fn Outlook.with_only(self, booked: [Booking]) -> Outlook {
  claim result.board == @board and result.agenda == Agenda { now: @now(), booked }

  agenda = Agenda { now: @now(), booked }
  work_out(@board, agenda, @board.sites.map(site => node_for(@board, site, agenda)))
}

// The ranking tries thousands of these, and the schedule may try one for every site. So only the
// sites that the new work touches are looked at again.
pub fn Outlook.with_more(self, booked: [Booking] = [], started: [Job] = []) -> Outlook {
  claim result.board == @board and result.now() == @now()
  claim result.agenda.booked == @agenda.booked + booked
  claim result.agenda.started == @agenda.started + started

  agenda = @agenda.with_more(booked: booked, started: started)
  var nodes = copy @nodes
  for at, site in @board.sites {
    if touches(booked, started, site) {
      nodes[at] = node_for(@board, site, agenda)
    } else {
      proof ignores_other_sites(site, @agenda, booked, started, agenda)
    }
  }

  work_out(@board, agenda, nodes)
}

pub fn Outlook.with_jobs(self, more: [Job]) -> Outlook {
  claim result.board == @board and result.agenda.as_spec() == @agenda.as_spec().with_jobs(more)

  @with_more(started: more)
}

fn touches(booked: [Booking], started: [Job], site: Site) -> Bool {
  booked.any(booking => booking.job.site() == site.id) or started.any(job => job.site() == site.id)
}

pub fn Outlook.live_hours(self, site: SiteId) -> Hours {
  claim every at in 0..@live.size {
    if @board.sites[at].id == site { result == @live[at] }
  }

  @live[@board.position(site) else return no_hours]
}

pub fn Outlook.live_sites(self) -> List<Site> {
  claim every at, site in @board.sites { result.has(site) == is_live(@board, at, @now()) }
  claim result.all_distinct(site => site.id) and every site in result { @board.sites.has(site) }

  @board.sites.filter(site => @live_hours(site.id).has(0))
}

// The hours in which one of the board's villages has signal.
pub fn Outlook.signal_hours(self, village: Village) -> Hours {
  proved require @board.villages.has(village)
  claim every hour in 0..horizon {
    result.has(hour) == will_have_signal(@board, @agenda.as_spec(), village.id, hour)
  }

  @coverage.hours(village.id)
}

pub fn Outlook.people_at(self, hour: Hour) -> Int {
  // Each village counts once, however many live sites serve it.
  claim result == @board.villages.sum(village => {
    if is_served(village.id, hour, @board.sites, @live) { village.people } else { 0 }
  })

  claim if hour == 0 { result == people_served(@board, @now()) }

  // The board never reports more people than there are.
  claim 0 <= result <= @board.villages.sum(village => village.people)

  @board.villages.sum(village => {
    if @coverage.hours(village.id).has(hour) { village.people } else { 0 }
  })
}

// This rounds down, so 100 means everyone.
pub fn Outlook.percent_at(self, hour: Hour) -> Int {
  claim 0 <= result <= 100
  claim if result == 100 { @people_at(hour) == @board.population() }

  everyone = @board.population()
  if everyone == 0 { 0 } else { @people_at(hour) * 100 / everyone }
}

// One person with signal for one hour is a person-hour. Every job is valued in these.
pub fn Outlook.person_hours(self) -> Int {
  claim result == service(@board, @agenda.as_spec())

  prove every village in @board.villages {
    @coverage.hours(village.id).count() == hours_served(@board, @agenda.as_spec(), village.id)
  } by {
    count_same(
      range_list(0, horizon),
      hour => @coverage.hours(village.id).has(hour),
      hour => will_have_signal(@board, @agenda.as_spec(), village.id, hour),
    )
  }

  @board.villages.sum(village => village.people * @coverage.hours(village.id).count())
}

pub fn Outlook.gain_from(self, more: [Job]) -> Int {
  claim result == gain(@board, @agenda.as_spec(), more)

  @with_jobs(more).person_hours() - @person_hours()
}

fn work_out(take board: Frozen<Board>, take agenda: Agenda, take nodes: List<Node>) -> Outlook {
  proved require describes_all(nodes, board, agenda)
  proved require not board.is_read_after(agenda.now)
    and not board.is_sent_after(agenda.now)
    and agenda.now <= latest_now
  claim result.board == board and result.agenda == agenda

  live = network.live_hours(nodes)
  prove every length: Int { paths_agree(nodes, board, agenda, length) } by {
    paths_are_connections(nodes, board, agenda, length)
  }

  prove every length: Int { starts_from_now(board, agenda, length) } by {
    nothing_is_done_yet(board, agenda, length)
  }

  prove every at in 0..live.size { live[at].has(0) == is_live(board, at, agenda.now) }
  prove every at, site in board.sites {
    arrives(nodes[at], live, 0) == gets_signal(board, site, agenda.now)
  }

  coverage = Coverage(board.sites, live)
  Outlook { board, agenda, nodes, live, coverage }
}

spec fn describes_all(nodes: [Node], board: Board, agenda: Agenda) -> Bool {
  nodes.size == board.sites.size
    and every at in 0..nodes.size { describes(nodes[at], board, board.sites[at], agenda) }
}

spec fn paths_agree(nodes: [Node], board: Board, agenda: Agenda, length: Int) -> Bool {
  every at: Int {
    every hour in 0..horizon {
      has_path(nodes, at, hour, length) == will_connect(board, agenda.as_spec(), at, hour, length)
    }
  }
}

proof fn paths_are_connections(nodes: [Node], board: Board, agenda: Agenda, length: Int) {
  require describes_all(nodes, board, agenda)
  claim paths_agree(nodes, board, agenda, length)

  if length > 0 { paths_are_connections(nodes, board, agenda, length - 1) }
}

// Whether each hour by which no job could be done has the board as it stands.
spec fn starts_from_now(board: Board, agenda: Agenda, length: Int) -> Bool {
  every at: Int {
    every hour in 0..horizon {
      if hour == 0 or agenda.is_empty() {
        will_connect(board, agenda.as_spec(), at, hour, length)
          == is_connected(board, at, agenda.now + 1h * hour, length)
      }
    }
  }
}

proof fn nothing_is_done_yet(board: Board, agenda: Agenda, length: Int) {
  claim starts_from_now(board, agenda, length)

  if length > 0 { nothing_is_done_yet(board, agenda, length - 1) }
}

// `both` is the agenda with this work added, none of which is at the site.
proof fn ignores_other_sites(
  site: Site,
  agenda: Agenda,
  booked: [Booking],
  started: [Job],
  both: Agenda,
) {
  require not touches(booked, started, site)
  require agenda.now <= latest_now and not site.is_read_after(agenda.now) and both.now == agenda.now
  require both.booked == agenda.booked + booked and both.started == agenda.started + started
  claim every hour in 0..horizon {
    will_work(site, both.as_spec(), hour) == will_work(site, agenda.as_spec(), hour)
  } by {
    uptime.works_while_it_runs(site, agenda, hour)
    uptime.works_while_it_runs(site, both, hour)
  }

  claim every link in site.links {
    every hour in 0..horizon {
      will_carry(site, link, both.as_spec(), hour) == will_carry(site, link, agenda.as_spec(), hour)
    }
  }
}
