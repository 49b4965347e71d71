import json
import ./board { Board }
import ./samples { tower }
import ./sites { SiteId }

// Sites are numbered from 1, and then so are villages.
fn draft_of(towers: [Site], villages: [(Text, Int)]) -> Draft {
  Draft {
    sites: List.filled_by(towers.size, at => Site { ..towers[at], id: SiteId(at + 1) }),
    villages: List.filled_by(villages.size, at => Village {
      id: VillageId(at + 1),
      name: villages[at].0,
      people: villages[at].1,
    }),
    next_id: 100,
  }
}

test "a faulty board keeps its sites, and merges the villages that share a name" {
  draft = draft_of(
    [
      tower("Hub", serves: [1, 2, 9]),
      tower("hub", fed_by: [2, 1, 9], cut_from: [1], serves: [2, 3]),
      tower(""),
    ],
    [("Bato", 500), ("bato", 600), (" ", 7)],
  )
  expect json.decode<Draft>(json.encode(json.decode<Board>(json.encode(draft)))) == Draft {
    sites: draft_of(
      [
        tower("Hub", serves: [1]),
        tower("hub (duplicate)", fed_by: [1], serves: [1, 3]),
        tower("Unnamed 3"),
      ],
      [],
    ).sites,
    villages: [
      Village { id: VillageId(1), name: "Bato", people: 600 },
      Village { id: VillageId(3), name: "Unnamed 3", people: 7 },
    ],
    next_id: 100,
  }
}

const awkward_names: List<Text> = ["Bato", "bato", "", "Unnamed 1", "Unnamed 2", "Bato (duplicate)"]

type Few = Int where 0 <= it < 6
type Short<T> = List<T> where it.size <= 6

test "any board that the page used to save can still be read" (
  towers: Short<(Few, Short<Few>, Short<Few>)>,
  villages: Short<Few>,
) {
  draft = draft_of(
    towers.map(((name, links, served)) => {
      tower(awkward_names[name], fed_by: links.map(n => Int(n)), serves: served.map(n => Int(n)))
    }),
    villages.map(name => (awkward_names[name], 10)),
  )
  expect json.decode<Board>(json.encode(draft)).sites.size == towers.size
}
