// Follows signal outward from the main network, for every hour at once.
import ./hours { Hour, Hours, horizon, no_hours }

// A link that brings signal from the node at position `source`, in the hours when it works.
pub data Feed { source: Size, works: Hours }

// A site, reduced to when it could carry signal and where it could get that from. A gateway has its
// own line to the main network.
pub data Node { works: Hours, is_gateway: Bool, feeds: List<Feed> }

// Whether a chain of at most `length` working nodes, joined by working links, leads from a gateway
// to the node at `at`.
pub spec fn has_path(nodes: [Node], at: Int, hour: Hour, length: Int) -> Bool {
  decreases max(length, 0)

  if length <= 0 or not 0 <= at < nodes.size { return false }
  node = nodes[at]
  node.works.has(hour)
    and (node.is_gateway or any feed in node.feeds {
      feed.works.has(hour) and has_path(nodes, feed.source, hour, length - 1)
    })
}

// The hours in which each node is live.
pub fn live_hours(nodes: [Node]) -> List<Hours> {
  claim result.size == nodes.size
  claim every at in 0..nodes.size {
    every hour in 0..horizon {
      result[at].has(hour) == any length: Int { has_path(nodes, at, hour, length) }
    }
  }

  // Signal goes as far as it can.
  claim every at, node in nodes {
    every hour in 0..horizon {
      result[at].has(hour) == (node.works.has(hour) and arrives(node, result, hour))
    }
  }

  // Everything starts dark, so a ring of sites can't keep itself alive.
  var reached = List.filled(nodes.size, no_hours)
  var length = 0
  loop {
    invariant length >= 0 and reached.size == nodes.size
    invariant every at in 0..nodes.size {
      every hour in 0..horizon { reached[at].has(hour) == has_path(nodes, at, hour, length) }
    }

    further = nodes.map(node => node.works.intersection(incoming(node, reached)))
    if further == reached {
      prove every other: Int { is_within(nodes, other, length) } by {
        settles(nodes, length, other)
      }

      return reached
    }

    reached = further
    length += 1
  }
}

// The hours in which signal arrives at a node, given when the others are live.
pub fn incoming(node: Node, reached: [Hours]) -> Hours {
  claim every hour in 0..horizon { result.has(hour) == arrives(node, reached, hour) }

  if node.is_gateway { return hours.between(0, horizon) }
  var arriving = no_hours
  for feed in node.feeds {
    source = reached.get(feed.source) else continue
    arriving = arriving.union(feed.works.intersection(source))
  }

  arriving
}

// The positions of the `targets`, and of every node that has a chain of links to one of them,
// whatever state those are in. No chain goes through `without`, or into a gateway.
pub fn upstream(nodes: [Node], targets: [Size], without: Size? = none) -> Set<Size> {
  var found = Set<Size>(), pending: List<Size> = targets
  while pending.pop() is some(at) {
    if at == without or not found.add(at) or nodes[at].is_gateway { continue }
    for feed in nodes[at].feeds { pending.push(feed.source) }
  }

  found
}

pub spec fn arrives(node: Node, reached: [Hours], hour: Hour) -> Bool {
  node.is_gateway or any feed in node.feeds { delivers(feed, reached, hour) }
}

pub spec fn delivers(feed: Feed, reached: [Hours], hour: Hour) -> Bool {
  feed.works.has(hour) and feed.source < reached.size and reached[feed.source].has(hour)
}

// Whether paths of one length reach only what paths of the other do.
spec fn is_within(nodes: [Node], length: Int, other: Int) -> Bool {
  every at in 0..nodes.size {
    every hour in 0..horizon {
      if has_path(nodes, at, hour, length) { has_path(nodes, at, hour, other) }
    }
  }
}

// Once one more link reaches nothing new, no path of any length does.
proof fn settles(nodes: [Node], settled: Int, length: Int) {
  require settled >= 0 and is_within(nodes, settled + 1, settled)
  claim is_within(nodes, length, settled)

  if length > 0 { settles(nodes, settled, length - 1) }
}
