// How the page tests open a board, act on it and read it back.
import json
import test_tabs { BrowserTab, css, open_tab, role }
import ../rules/board { Board }
import ../rules/example { example_board }
import ../rules/sites { Site }
import ../state { Saved }

pub fn open_board(board: Board) -> BrowserTab {
  tab = open_tab("/")
  tab.store(:unsent, "board", json.encode(Saved { board }))
  tab
}

// The example as it was saved before there were teams, with Codon's crew assigned by hand.
pub fn open_older_example() -> BrowserTab {
  var board = example_board(Clock.now().round_down(1m))
  board.update_site(Site { ..board.sites[2], crew: "Team Agila" })
  text = json.encode(Saved { board }).replace(",\"teams\":{json.encode(board.teams)}", "")
  tab = open_tab("/")
  tab.store(:unsent, "board", text)
  tab
}

pub fn pick(tab: BrowserTab, field: Str, typed: Str, option: Str) {
  tab.type(field, typed)
  tab.click(role(:option, option))
  tab.click("Site name")
}

// People with signal, sites live, repaired but dark, and the next to go dark.
pub fn figures(tab: BrowserTab) -> List<Text> { tab.texts(css(".summary .figure")) }

// This needs the Schedule tab to be showing.
pub fn add_team(tab: BrowserTab, name: Str, kind: Str = "Crew") {
  tab.click("Add team")
  tab.type("Team name", name)
  tab.type("Kind", kind)
  tab.click("Save team")
}

// Chooses from the ⋯ menu.
pub fn choose(tab: BrowserTab, item: Str) {
  tab.click("More")
  tab.click(item)
}

pub fn open_file(tab: BrowserTab, text: Str) {
  tab.add_file("board.json", "application/json", text.bytes)
  choose(tab, "Open a board file")
  tab.drop_files(css(".drop-zone"), ["board.json"])
}

pub fn in_ranking(label: Str) -> Text { css(".ranking [aria-label='{label}']") }

// Sends a team to a job that's in the ranking.
pub fn send(tab: BrowserTab, team: Str, job: Str) {
  tab.click("Send: {job}")
  tab.click("Send {team}")
}

pub fn open_time_form(tab: BrowserTab, team: Str) { tab.click(in_ranking("Update time: {team}")) }

pub fn save_time(tab: BrowserTab, hours: Str, minutes: Str = "") {
  tab.type("Hours", hours)
  tab.type("Minutes", minutes)
  tab.click("Save time")
}

pub fn update_time(tab: BrowserTab, team: Str, hours: Str, minutes: Str = "") {
  open_time_form(tab, team)
  save_time(tab, hours, minutes: minutes)
}

// Each job that's under way, and then who's on it.
pub fn under_way(tab: BrowserTab) -> List<Text> {
  tab.texts(css(".under-way strong, .under-way small"))
}

pub fn copied_lines(tab: BrowserTab) -> List<Text> {
  choose(tab, "Copy a situation report")
  (tab.copied() else "").lines().map(line => Text(line))
}

pub fn open_schedule(board: Board) -> BrowserTab {
  tab = open_board(board)
  tab.click("Schedule")
  tab
}

// Each job of the team in this place on the list, counting from 1, and then its times.
pub fn lane(tab: BrowserTab, place: Int) -> List<Text> {
  tab.texts(css(".lane:nth-of-type({place}) .about :is(strong, small)"))
}

// What the chart says of an hour.
pub fn forecast(tab: BrowserTab, hour: Int) -> List<Text> {
  tab.click("Network")
  tab.type("Hours ahead", "{hour}")
  found = tab.texts(css(".future.with-plan"))
  tab.click("Schedule")
  found
}

pub fn unfit(tab: BrowserTab) -> List<Text> { tab.texts(css(".unfit p")) }

pub fn adds(tab: BrowserTab, person_hours: Str) -> Bool {
  tab.texts(css(".worth")) == ["Adds {person_hours} person-hours to doing nothing."]
}
