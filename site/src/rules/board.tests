import ./sites { Link }
import ./samples { board_of, generator, random_board, tower, with_teams }

test "a village can't be entered twice, however it's spelled" {
  var board = Board()
  board.add_village("Santo Niño", 900)
  expect board.add_village(" SANTO  NINO ", 900) fails Refusal.name_taken
  expect board.add_village("  ", 900) fails Refusal.no_name
  other = board.add_village("Bato", 10)
  expect board.update_village(Village {
    id: other,
    name: "santo niño",
    people: 10,
  }) fails Refusal.name_taken
}

test "a site can't take another's name, or be changed once it's gone" {
  var board = board_of([tower("Hub"), tower("Hill")])
  hill = board.sites[1]
  expect board.update_site(Site { ..hill, name: "hub" }) fails Refusal.name_taken
  board.remove_site(hill.id)
  expect board.update_site(hill) fails Refusal.gone
}

test "what's removed is no longer named by any site" {
  var board = board_of([tower("A"), tower("B"), tower("C", fed_by: [1, 2], serves: [1, 2])], [5, 6])
  board.remove_site(SiteId(1))
  board.remove_village(board.villages[0].id)
  expect board.sites[1].links.map(link => link.source) == [SiteId(2)]
  expect board.sites[1].villages == [board.villages[0].id]
}

test "a site isn't fed by itself, or by a site that isn't there" {
  expect board_of([tower("Hill", fed_by: [1, 9])]).sites[0].links.is_empty()
}

test "cards can be put in order" {
  var board = board_of([tower("A"), tower("B"), tower("C")])
  board.reorder_site(SiteId(3), SiteId(2))
  board.reorder_site(SiteId(1), none)
  expect board.sites.map(site => site.name) == ["C", "B", "A"]
}

test "a saved board reads back, unless it lists a village twice" {
  board = board_of([tower("Hill", serves: [1], power: generator(30))], [5, 6])
  saved = json.encode(board)
  expect json.try_decode<Board>(saved) == board
  expect json.try_decode<Board>(saved.replace(`"id":3`, `"id":2`)) is none
  expect json.try_decode<Board>(`{}`) is none
}

// A site without its id, and with names in place of the ids that it lists.
fn spelled_out(board: Board, site: Site) -> (Site, List<(Text?, Link)>, List<Text?>) {
  (
    Site { ..site, id: SiteId(0), links: [], villages: [] },
    site.links.map(link => (board.site(link.source)?.name, Link { ..link, source: SiteId(0) })),
    site.villages.map(id => board.village(id)?.name),
  )
}

test "a board that replaces another differs only in its ids, which keep their order" (seed: u64) {
  var board = random_board(seed)
  board.remove_site(SiteId(2))
  board.reorder_site(SiteId(3), none)
  next = board.replacing(board_of([tower("A"), tower("B")]))
  expect next.sites.map(site => spelled_out(next, site))
    == board.sites.map(site => spelled_out(board, site))
  expect next.villages.map(it => (it.name, it.people))
    == board.villages.map(it => (it.name, it.people))
  expect next.sites.map(site => Int(site.id)) == [3, 5, 6, 7, 8, 4]
}

test "a board takes 40 teams, each with a name of its own" {
  var board = with_teams(Board(), crews: ["Agila", "Lawin"])
  expect board.add_team(" AGILÁ", :truck) fails Refusal.name_taken
  expect board.add_team(" ", :truck) fails Refusal.no_name
  expect board.rename_team(board.teams[1].id, "agila") fails Refusal.name_taken
  board.rename_team(board.teams[0].id, "AGILA")
  for number in 3..=40 { board.add_team("Truck {number}", :truck) }
  expect board.add_team("One more", :crew) fails Refusal.too_many_teams
  expect json.try_decode<Board>(json.encode(board)) == board
}

test "a board that was saved before there were teams has none" {
  board = json.decode<Board>(`{"sites":[{"id":1,"name":"Hub","stage":"assigned"}],"next_id":2}`)
  expect board.sites.size == 1 and board.teams.is_empty()
}
