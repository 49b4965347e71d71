// Who has signal in each of the next 48 hours, if certain jobs start now and nothing else is done.
import ./board { Board }
import ./coverage { Coverage, is_served }
import ./hours { Hour, Hours, horizon, no_hours }
import ./jobs { Job }
import ./network { Node, has_path }
import ./sites { Site, SiteId }
import ./uptime { describes, node_for }

// This is the brief's rule. A site is live if it's repaired and has power, and either has its own
// line to the main network or has an uncut link from a live site. `length` limits the chain.
pub spec fn is_connected(board: Board, at: Int, now: Moment, length: Int) -> Bool {
  decreases max(length, 0)

  if length <= 0 or not 0 <= at < board.sites.size { return false }
  site = board.sites[at]
  is_fed = any link in site.links {
    not link.is_cut
      and board.position(link.source) is some(source)
      and is_connected(board, source, now, length - 1)
  }

  site.stage == :repaired and site.has_power(now) and (site.is_gateway or is_fed)
}

pub type Outlook {
  pub readonly board: Frozen<Board>,
  pub readonly now: Moment,
  pub readonly started: List<Job>,
  pub readonly nodes: List<Node>,
  pub readonly live: List<Hours>,  // These are in the order of the board's sites.
  pub readonly coverage: Coverage,
}
  // Every figure comes from one reading of each tank, which is never in the future.
  claim not @board.is_read_after(@now)
  claim describes_all(@nodes, @board, @now) and @live.size == @board.sites.size
  // Exactly the connected sites are live now, whatever jobs have been started.
  claim every at in 0..@live.size {
    @live[at].has(0) == any length: Int { is_connected(@board, at, @now, length) }
  }
  // A village has signal exactly when a live site serves it.
  claim every village in @board.villages {
    every hour in 0..horizon {
      @coverage.hours(village.id).has(hour) == is_served(village.id, hour, @board.sites, @live)
    }
  }

// What happens if nobody does anything.
pub fn Outlook.new(recorded: Board, now: Moment) -> Outlook {
  claim result.board == recorded.as_of(now) and result.now == now

  board = recorded.as_of(now)
  nodes = board.sites.map(site => node_for(board, site, now, []))
  work_out(Frozen.of(board), now, [], nodes)
}

// The ranking tries thousands of these, so only the sites that the jobs touch are looked at again.
pub fn Outlook.with_jobs(self, more: [Job]) -> Outlook {
  started = copy @started + more
  var nodes = copy @nodes
  for job in more {
    at = @board.position(job.site()) else continue
    nodes[at] = node_for(@board, @board.sites[at], @now, started)
  }

  work_out(@board, @now, started, nodes)
}

pub fn Outlook.live_hours(self, site: SiteId) -> Hours {
  claim every at in 0..@live.size {
    if @board.sites[at].id == site { result == @live[at] }
  }

  @live[@board.position(site) else return no_hours]
}

pub fn Outlook.live_sites(self) -> List<Site> {
  @board.sites.filter(site => @live_hours(site.id).has(0))
}

pub fn Outlook.people_at(self, hour: Hour) -> Int {
  // Each village counts once, however many live sites serve it.
  claim result == @board.villages.sum(village => {
    if is_served(village.id, hour, @board.sites, @live) { village.people } else { 0 }
  })

  // The board never reports more people than there are.
  claim 0 <= result <= @board.villages.sum(village => village.people)

  @board.villages.sum(village => {
    if @coverage.hours(village.id).has(hour) { village.people } else { 0 }
  })
}

// This rounds down, so 100 means everyone.
pub fn Outlook.percent_at(self, hour: Hour) -> Int {
  everyone = @board.population()
  if everyone == 0 { 0 } else { @people_at(hour) * 100 / everyone }
}

// One person with signal for one hour is a person-hour. Every job is valued in these.
pub fn Outlook.person_hours(self) -> Int {
  @board.villages.sum(village => village.people * @coverage.hours(village.id).count())
}

pub fn Outlook.gain_from(self, more: [Job]) -> Int {
  @with_jobs(more).person_hours() - @person_hours()
}

fn work_out(
  take board: Frozen<Board>,
  now: Moment,
  take started: List<Job>,
  take nodes: List<Node>,
) -> Outlook {
  proved require describes_all(nodes, board, now) and not board.is_read_after(now)
  claim result.board == board and result.now == now

  live = network.live_hours(nodes)
  prove every length: Int { paths_agree(nodes, board, now, length) } by {
    paths_are_connections(nodes, board, now, length)
  }

  coverage = Coverage(board.sites, live)
  Outlook { board, now, started, nodes, live, coverage }
}

spec fn describes_all(nodes: [Node], board: Board, now: Moment) -> Bool {
  nodes.size == board.sites.size
    and every at in 0..nodes.size { describes(nodes[at], board, board.sites[at], now) }
}

spec fn paths_agree(nodes: [Node], board: Board, now: Moment, length: Int) -> Bool {
  every at: Int {
    has_path(nodes, at, 0, length) == is_connected(board, at, now, length)
  }
}

proof fn paths_are_connections(nodes: [Node], board: Board, now: Moment, length: Int) {
  require describes_all(nodes, board, now)
  claim paths_agree(nodes, board, now, length)

  if length > 0 { paths_are_connections(nodes, board, now, length - 1) }
}
