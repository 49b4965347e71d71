import json
import ./board { Board }
import ./samples { OldSave, draft_of, tower }

test "a faulty board keeps its sites, and merges the villages that share a name" {
  draft = draft_of(
    [
      tower("Hub", serves: [1, 2, 9]),
      tower("hub", fed_by: [2, 1, 9], cut_from: [1], serves: [2, 3]),
      tower(""),
    ],
    [("Bato", 500), ("bato", 600), (" ", 7)],
  )
  expect json.decode<Draft>(json.encode(json.decode<Board>(json.encode(draft)))) == Draft {
    sites: draft_of(
      [
        tower("Hub", serves: [1]),
        tower("hub (duplicate)", fed_by: [1], serves: [1, 3]),
        tower("Unnamed 3"),
      ],
      [],
    ).sites,
    villages: [
      Village { id: VillageId(1), name: "Bato", people: 600 },
      Village { id: VillageId(3), name: "Unnamed 3", people: 7 },
    ],
    next_id: 100,
  }
}

test "any board that the page used to save can still be read" (old_save: OldSave) {
  draft = old_save.draft()
  expect json.decode<Board>(json.encode(draft)).sites.size == old_save.towers.size
}
