// Which sites could bring anyone signal, if there were fuel everywhere.
import ./board { Board }
import ./bookings { Booking, end_of }
import ./hours { between, horizon, no_hours }
import ./jobs { Job }
import ./network { Feed, Node, upstream }

// These are in the order of the board's sites. A site that stays damaged has no way to get signal.
pub type Prospects { nodes: List<Node>, has_people: List<Bool> }

// Of the `booked` crew work, this counts on whatever ends before hour 48.
pub fn Prospects.new(board: Board, booked: [Booking]) -> Prospects {
  always = between(0, horizon)
  nodes = board.sites.map(site => {
    if site.stage != :repaired and not ends_in_time(booked, :repair(site.id)) {
      return Node { works: no_hours, is_gateway: false, feeds: [] }
    }

    feeds = site.links
      .filter(link => not link.is_cut or ends_in_time(booked, :mend(site.id, link.source)))
      .map(link => {
        source = board.position(link.source) else panic("a board has no link to a missing site")
        Feed { source, works: always }
      })

    Node { works: always, is_gateway: site.is_gateway, feeds }
  })

  Prospects { nodes, has_people: board.sites.map(site => board.people_under(site) > 0) }
}

fn ends_in_time(booked: [Booking], job: Job) -> Bool {
  end_of(booked, job) is some(end) and end < horizon * 60
}

// Whether the site at this position could, itself or through the sites that it feeds.
pub fn Prospects.can_bring_signal(self, at: Size) -> Bool {
  if not @gets_signal(at) { return false }
  var seen = Set<Size>(), pending: List<Size> = [at]
  while pending.pop() is some(next) {
    if not seen.add(next) { continue }

    // A link may run both ways, but signal is no use to a site that it has had to come through.
    if next != at and not @gets_signal(at, without: next) { continue }
    if @has_people[next] { return true }
    for fed, node in @nodes {
      if not node.is_gateway and node.feeds.any(feed => feed.source == next) { pending.push(fed) }
    }
  }

  false
}

fn Prospects.gets_signal(self, at: Size, without: Size? = none) -> Bool {
  upstream(@nodes, [at], without: without).any(source => @nodes[source].is_gateway)
}
