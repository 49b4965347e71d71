// Lays the sites out as a tree that grows from left to right, away from the main network.
import ./board { Board }

// Column 0 has the gateways. A site is level with the middle of those that it feeds.
pub data Spot { column: Int, row: F64 }

// Returns a spot for each site, in the board's order.
pub fn lay_out(board: Board) -> List<Spot> {
  var drawing = Drawing {
    forest: grow_forest(board),
    spots: List.filled(board.sites.size, Spot { column: 0, row: 0.0 }),
  }

  for root in copy drawing.forest.roots { drawing.place(root, 0) }
  drawing.spots
}

type Forest { roots: List<Size>, children: List<List<Size>> }

// Each site hangs from whichever of its sources is nearest to a gateway. The search goes by id, so
// that moving a card doesn't shuffle the map.
fn grow_forest(board: Board) -> Forest {
  sites = board.sites
  by_id = List.filled_by(sites.size, at => at).sorted_by(at => Int(sites[at].id))
  var forest = Forest { roots: [], children: List.filled(sites.size, []) }, seen = Set<Int>()
  gateways = by_id.filter(at => sites[at].is_gateway)
  forest.grow(board, gateways, by_id, edit seen)

  // What's left has no path to the main network, and may even be a ring.
  for at in by_id.sorted_by(other => sites[other].links.size) {
    if not seen.has(at) { forest.grow(board, [at], by_id, edit seen) }
  }

  forest
}

fn Forest.grow(edit self, board: Board, roots: [Int], by_id: [Int], edit seen: Set<Int>) {
  var queue = Deque<Int>()
  for root in roots {
    @roots.push(root)
    seen.add(root)
    queue.push_back(root)
  }

  while queue.pop_front() is some(parent) {
    source = board.sites[parent].id
    for at in by_id {
      if board.sites[at].links.any(link => link.source == source) and seen.add(at) {
        @children[parent].push(at)
        queue.push_back(at)
      }
    }
  }
}

type Drawing { forest: Forest, spots: List<Spot>, rows_used: Int = 0 }

fn Drawing.place(edit self, at: Size, column: Int) {
  children = copy @forest.children[at]
  for child in children { @place(child, column + 1) }
  if children.first() is some(first) and children.last() is some(last) {
    @spots[at] = Spot { column, row: (@spots[first].row + @spots[last].row) / 2.0 }
  } else {
    @spots[at] = Spot { column, row: F64(@rows_used) }
    @rows_used += 1
  }
}
