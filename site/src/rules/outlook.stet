// Who has signal in each of the next 48 hours, if the `booked` work ends when it says, the
// `started` jobs begin now, and nothing else is done.
import ./board { Board }
import ./bookings { Booking }
import ./coverage { Coverage, is_served }
import ./hours { Hour, Hours, horizon, no_hours }
import ./jobs { Job }
import ./liveness {
  gain, gets_signal, hours_served, is_connected, is_live, latest_now, people_served, service,
  will_be_live, will_carry, will_connect, will_have_signal, will_work,
}
import ./network { Node, arrives, has_path }
import ./sites { Site, SiteId, Village }
import ./uptime { describes, node_for }

pub type Outlook {
  pub readonly board: Frozen<Board>,
  pub readonly now: Moment,
  pub readonly booked: List<Booking>,
  pub readonly started: List<Job>,
  pub readonly nodes: List<Node>,
  pub readonly live: List<Hours>,  // These are in the order of the board's sites.
  pub readonly coverage: Coverage,
}
  // Every figure comes from one reading of each tank, which is never in the future.
  claim not @board.is_read_after(@now) and not @board.is_sent_after(@now) and @now <= latest_now
  claim describes_all(@nodes, @board, @now, @booked, @started) and @live.size == @board.sites.size
  // Exactly the connected sites are live now, whatever jobs have been started.
  claim every at in 0..@live.size { @live[at].has(0) == is_live(@board, at, @now) }
  // So a site is dark only for want of a repair, of power or of a link from a live site.
  claim every at, site in @board.sites {
    @live[at].has(0)
      == (site.stage == :repaired and site.has_power(@now) and gets_signal(@board, site, @now))
  }
  // In each later hour, exactly those are live that the started jobs would leave connected.
  claim every at in 0..@live.size {
    every hour in 0..horizon {
      @live[at].has(hour) == will_be_live(@board, @booked, @started, at, @now, hour)
    }
  }
  // With no jobs, the forecast for an hour is just what the board will show when that hour comes.
  claim if @booked.is_empty() and @started.is_empty() {
    every at in 0..@live.size {
      every hour in 0..horizon { @live[at].has(hour) == is_live(@board, at, @now + 1h * hour) }
    }
  }
  // A village has signal exactly when a live site serves it.
  claim every village in @board.villages {
    every hour in 0..horizon {
      @coverage.hours(village.id).has(hour) == is_served(village.id, hour, @board.sites, @live)
    }
  }

// What happens if nobody does anything.
pub fn Outlook.new(recorded: Board, now: Moment) -> Outlook {
  require now <= latest_now
  claim result.board == recorded.as_of(now) and result.now == now
  claim result.booked.is_empty() and result.started.is_empty()

  board = recorded.as_of(now)
  nodes = board.sites.map(site => node_for(board, site, now, [], []))
  work_out(Frozen.of(board), now, [], [], nodes)
}

// The same board, if this work is done and no other.
pub fn Outlook.with_only(self, booked: [Booking]) -> Outlook {
  claim result.board == @board and result.now == @now
  claim result.booked == booked and result.started.is_empty()

  nodes = @board.sites.map(site => node_for(@board, site, @now, booked, []))
  work_out(@board, @now, booked, [], nodes)
}

// The ranking tries thousands of these, so only the sites that the jobs touch are looked at again.
pub fn Outlook.with_jobs(self, more: [Job]) -> Outlook {
  claim result.board == @board and result.now == @now and result.started == @started + more
  claim result.booked == @booked

  started = copy @started + more
  var nodes = copy @nodes
  for done, job in more {
    invariant every at, site in @board.sites {
      if more[..done].any(other => other.site() == site.id) {
        describes(nodes[at], @board, site, @now, @booked, started)
      } else {
        nodes[at] == @nodes[at]
      }
    }

    at = @board.position(job.site()) else continue
    nodes[at] = node_for(@board, @board.sites[at], @now, @booked, started)
  }

  prove every at, site in @board.sites {
    if not more.any(job => job.site() == site.id) {
      describes(@nodes[at], @board, site, @now, @booked, started)
    }
  } by {
    ignores_other_sites(site, @booked, @started, more, @now)
  }

  work_out(@board, @now, copy @booked, started, nodes)
}

// The same, with more trips to one site. The schedule may try this for every site.
pub fn Outlook.with_trips(self, site: SiteId, trips: [Booking]) -> Outlook {
  require @started.is_empty() and trips.all(trip => trip.job == :refuel(site))
  claim result.board == @board and result.now == @now
  claim result.booked == @booked + trips and result.started.is_empty()

  at = @board.position(site) else panic("trips go to a site on the board")
  booked = copy @booked + trips
  var nodes = copy @nodes
  nodes[at] = node_for(@board, @board.sites[at], @now, booked, [])
  prove every other, unchanged in @board.sites {
    if unchanged.id != site {
      describes(@nodes[other], @board, unchanged, @now, booked, [])
    }
  } by {
    ignores_other_trips(unchanged, site, @booked, trips, booked, @now)
  }

  work_out(@board, @now, booked, [], nodes)
}

pub fn Outlook.live_hours(self, site: SiteId) -> Hours {
  claim every at in 0..@live.size {
    if @board.sites[at].id == site { result == @live[at] }
  }

  @live[@board.position(site) else return no_hours]
}

pub fn Outlook.live_sites(self) -> List<Site> {
  claim every at, site in @board.sites { result.has(site) == is_live(@board, at, @now) }
  claim result.all_distinct(site => site.id) and every site in result { @board.sites.has(site) }

  @board.sites.filter(site => @live_hours(site.id).has(0))
}

// The hours in which one of the board's villages has signal.
pub fn Outlook.signal_hours(self, village: Village) -> Hours {
  proved require @board.villages.has(village)
  claim every hour in 0..horizon {
    result.has(hour) == will_have_signal(@board, @booked, @started, village.id, @now, hour)
  }

  @coverage.hours(village.id)
}

pub fn Outlook.people_at(self, hour: Hour) -> Int {
  // Each village counts once, however many live sites serve it.
  claim result == @board.villages.sum(village => {
    if is_served(village.id, hour, @board.sites, @live) { village.people } else { 0 }
  })

  claim if hour == 0 { result == people_served(@board, @now) }

  // The board never reports more people than there are.
  claim 0 <= result <= @board.villages.sum(village => village.people)

  @board.villages.sum(village => {
    if @coverage.hours(village.id).has(hour) { village.people } else { 0 }
  })
}

// This rounds down, so 100 means everyone.
pub fn Outlook.percent_at(self, hour: Hour) -> Int {
  claim 0 <= result <= 100
  claim if result == 100 { @people_at(hour) == @board.population() }

  everyone = @board.population()
  if everyone == 0 { 0 } else { @people_at(hour) * 100 / everyone }
}

// One person with signal for one hour is a person-hour. Every job is valued in these.
pub fn Outlook.person_hours(self) -> Int {
  claim result == service(@board, @booked, @started, @now)

  prove every village in @board.villages {
    @coverage.hours(village.id).count() == hours_served(@board, @booked, @started, village.id, @now)
  } by {
    count_same(
      range_list(0, horizon),
      hour => @coverage.hours(village.id).has(hour),
      hour => will_have_signal(@board, @booked, @started, village.id, @now, hour),
    )
  }

  @board.villages.sum(village => village.people * @coverage.hours(village.id).count())
}

pub fn Outlook.gain_from(self, more: [Job]) -> Int {
  claim result == gain(@board, @booked, @started, more, @now)

  @with_jobs(more).person_hours() - @person_hours()
}

fn work_out(
  take board: Frozen<Board>,
  now: Moment,
  take booked: List<Booking>,
  take started: List<Job>,
  take nodes: List<Node>,
) -> Outlook {
  proved require describes_all(nodes, board, now, booked, started)
  proved require not board.is_read_after(now) and not board.is_sent_after(now) and now <= latest_now
  claim result.board == board and result.now == now and result.started == started
  claim result.booked == booked

  live = network.live_hours(nodes)
  prove every length: Int { paths_agree(nodes, board, now, booked, started, length) } by {
    paths_are_connections(nodes, board, now, booked, started, length)
  }

  prove every length: Int { starts_from_now(board, booked, started, now, length) } by {
    nothing_is_done_yet(board, booked, started, now, length)
  }

  prove every at in 0..live.size { live[at].has(0) == is_live(board, at, now) }
  prove every at, site in board.sites {
    arrives(nodes[at], live, 0) == gets_signal(board, site, now)
  }

  coverage = Coverage(board.sites, live)
  Outlook { board, now, booked, started, nodes, live, coverage }
}

spec fn describes_all(
  nodes: [Node],
  board: Board,
  now: Moment,
  booked: [Booking],
  started: [Job],
) -> Bool {
  nodes.size == board.sites.size and every at in 0..nodes.size {
    describes(nodes[at], board, board.sites[at], now, booked, started)
  }
}

spec fn paths_agree(
  nodes: [Node],
  board: Board,
  now: Moment,
  booked: [Booking],
  started: [Job],
  length: Int,
) -> Bool {
  every at: Int {
    every hour in 0..horizon {
      has_path(nodes, at, hour, length)
        == will_connect(board, booked, started, at, now, hour, length)
    }
  }
}

proof fn paths_are_connections(
  nodes: [Node],
  board: Board,
  now: Moment,
  booked: [Booking],
  started: [Job],
  length: Int,
) {
  require describes_all(nodes, board, now, booked, started)
  claim paths_agree(nodes, board, now, booked, started, length)

  if length > 0 {
    paths_are_connections(nodes, board, now, booked, started, length - 1)
  }
}

// Whether each hour by which no job could be done has the board as it stands.
spec fn starts_from_now(
  board: Board,
  booked: [Booking],
  started: [Job],
  now: Moment,
  length: Int,
) -> Bool {
  every at: Int {
    every hour in 0..horizon {
      if hour == 0 or (booked.is_empty() and started.is_empty()) {
        will_connect(board, booked, started, at, now, hour, length)
          == is_connected(board, at, now + 1h * hour, length)
      }
    }
  }
}

proof fn nothing_is_done_yet(
  board: Board,
  booked: [Booking],
  started: [Job],
  now: Moment,
  length: Int,
) {
  claim starts_from_now(board, booked, started, now, length)

  if length > 0 { nothing_is_done_yet(board, booked, started, now, length - 1) }
}

proof fn ignores_other_sites(
  site: Site,
  booked: [Booking],
  started: [Job],
  more: [Job],
  now: Moment,
) {
  require not more.any(job => job.site() == site.id)
  claim every hour in 0..horizon {
    will_work(site, booked, started + more, now, hour)
      == will_work(site, booked, started, now, hour)
  }

  claim every link in site.links {
    every hour in 0..horizon {
      will_carry(site, link, booked, started + more, hour)
        == will_carry(site, link, booked, started, hour)
    }
  }
}

proof fn ignores_other_trips(
  site: Site,
  other: SiteId,
  booked: [Booking],
  trips: [Booking],
  both: [Booking],
  now: Moment,
) {
  require site.id != other and trips.all(trip => trip.job == :refuel(other))
  require both == booked + trips
  claim every hour in 0..horizon {
    will_work(site, both, [], now, hour) == will_work(site, booked, [], now, hour)
  }

  claim every link in site.links {
    every hour in 0..horizon {
      will_carry(site, link, both, [], hour) == will_carry(site, link, booked, [], hour)
    }
  }
}
