// What some jobs would add, worked out quickly enough for a search to ask about thousands of
// groups. A job only ever adds signal, so this follows just the signal that's new. It isn't proved,
// and no figure on the page comes from it.
import ./agenda { Agenda }
import ./hours { Hours }
import ./jobs { Job }
import ./network { Node, incoming }
import ./outlook { Outlook }
import ./sites { SiteId, VillageId }
import ./uptime { node_for }

pub type Gains {
  outlook: read Outlook,
  fed_sites: List<List<Size>>,  // For each site, the positions of those that it has a link to.
  positions: Map<SiteId, Size>,
  people: Map<VillageId, Int>,
}

pub fn Gains.new(outlook: Outlook) -> Gains {
  var fed_sites = List.filled(outlook.nodes.size, List<Size>())
  for at, node in outlook.nodes {
    for feed in node.feeds { fed_sites[feed.source].push(at) }
  }

  var positions = Map<SiteId, Size>()
  for at, site in outlook.board.sites { positions[site.id] = at }
  people = Map.of(outlook.board.villages, village => (village.id, Int(village.people)))
  Gains { outlook, fed_sites, positions, people }
}

// The same as the outlook's `gain_from`.
pub fn Gains.from(self, more: [Job]) -> Int {
  @given(@outlook.agenda.with_more(started: more), more)
}

// What an agenda adds to doing nothing.
pub fn Gains.from_all(self, agenda: Agenda) -> Int {
  require @outlook.agenda.is_empty() and agenda.now == @outlook.now()

  @given(agenda, agenda.booked.map(booking => booking.job) + agenda.started)
}

// `more` has the work that isn't in the outlook.
fn Gains.given(self, agenda: Agenda, more: [Job]) -> Int {
  proved require agenda.now == @outlook.now()

  board = @outlook.board
  var changed = Map<Size, Node>(), pending = Deque<Size>()
  for job in more {
    at = @positions.get(job.site()) else continue
    if changed.has(at) { continue }
    changed[at] = node_for(board, board.sites[at], agenda)
    pending.push_back(at)
  }

  var live = copy @outlook.live, served = Map<VillageId, Hours>()
  while pending.pop_front() is some(at) {
    node = changed.get(at) else @outlook.nodes[at]
    reached = node.works.intersection(incoming(node, live))
    if reached == live[at] { continue }
    live[at] = reached
    for fed in @fed_sites[at] { pending.push_back(fed) }
    for village in board.sites[at].villages {
      edit signal = served.get_or_insert(village, reached)
      signal = signal.union(reached)
    }
  }

  var gain = 0
  for village, signal in served {
    people = @people.get(village) else panic("a site serves only the board's villages")
    gain += people * signal.without(@outlook.coverage.hours(village)).count()
  }

  gain
}
