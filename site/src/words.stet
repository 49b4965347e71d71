// How the page puts times, jobs and lists into words.
import ./rules/board { Board, Refusal }
import ./rules/bookings { Sent }
import ./rules/conditions { Waiting, condition }
import ./rules/drafts { Fault }
import ./rules/forecast { Outage }
import ./rules/jobs { Job }
import ./rules/mending { Mend }
import ./rules/names { name_key }
import ./rules/outlook { Outlook }
import ./rules/sending { Obstacle }
import ./rules/sites { Link, Site, SiteId }
import ./rules/steps { Step }
import ./rules/teams { max_teams }
import ./rules/trips { FuelRun }

pub fn span(time: Duration) -> Text {
  (hours, minutes) = (time / 1h, time / 1m % 60)
  if hours == 0 { return "{minutes} min" }
  if minutes == 0 { "{hours} h" } else { "{hours} h {minutes} min" }
}

pub fn people(count: Int) -> Text {
  if count == 1 { "1 person" } else { "{count.with_commas()} people" }
}

pub fn site_name(board: Board, id: SiteId) -> Text { board.site(id)?.name else "a missing site" }

pub fn site_names(board: Board, ids: [SiteId]) -> Text {
  listed(ids.map(id => site_name(board, id)))
}

pub fn power(site: Site, now: Moment) -> Text {
  minutes = site.fuel_left(now) else return "Grid power"
  if minutes == 0 { "No fuel" } else { "{span(1m * minutes)} of fuel" }
}

// What a repaired site lacks, as in "Waiting for fuel and the link from Viga or Bato".
pub fn needs(board: Board, entry: Waiting) -> Text {
  var wanted = List<Text>()
  if entry.needs_fuel { wanted.push("fuel") }
  if entry.needs_signal {
    sources = listed(entry.links.map(link => site_name(board, link.source)), last_word: "or")
    wanted.push(if sources.is_empty() { "a link to be entered" } else { "the link from {sources}" })
  }

  "Waiting for {listed(wanted)}"
}

// Says why a link brings no signal, which may be its own fault, its source's or both.
pub fn broken_link(present: Outlook, link: Link) -> Text {
  name = "{if link.is_cut { "Broken link" } else { "Link" }} from {site_name(present.board, link.source)}"
  source = condition(present, present.board.position(link.source) else return name)
  if source == :live { name } else { "{name}, which is {source.label.lower_ascii()}" }
}

pub fn outage(board: Board, event: Outage) -> Text {
  cause = "Fuel runs out at {site_names(board, event.out_of_fuel)}"
  if event.cut_off.is_empty() { return "{cause}." }
  "{cause}, which cuts off {site_names(board, event.cut_off)}."
}

pub fn job(board: Board, work: Job) -> Text {
  match work {
    :repair(site) => "Repair {site_name(board, site)}"
    :refuel(site) => "Refuel {site_name(board, site)}"
    :mend(site, source) => "Fix link {site_name(board, source)} → {site_name(board, site)}"
  }
}

pub fn due(sent: Sent) -> Text {
  if sent.is_overdue() { "overdue" } else { "due in {span(1m * sent.due_in)}" }
}

pub table obstacle(found: Obstacle) -> Str {
  :team_gone   => "It has been removed."
  :team_is_out => "It's out on another job."
  :wrong_kind  => "It can't do that kind of work."
  :not_needed  => "That job is no longer needed."
  :unreachable => "The site is unreachable."
  :under_way   => "That job already has a crew."
}

// As in "5 trips of 2 h, one every 8 h, the first must leave within 6 h".
pub fn trips(run: FuelRun) -> Text {
  leave = if run.slack() > 0s { "leave within {span(run.slack())}" } else { "leave now" }
  if run.trips == 1 { return "1 trip of {run.trip_hours} h, {leave}" }
  spacing = if run.goes_around {
    "before and after the late one"
  } else {
    "one every {run.tank_hours} h"
  }

  "{run.trips} trips of {run.trip_hours} h, {spacing}, the first must {leave}"
}

// As in "Restores 900 people, reaches 50 sooner, keeps 20 connected".
pub fn benefit(step: Step) -> Text {
  var text = ""
  for (verb, count, ending) in [
    ("Restores", step.people_restored, ""),
    ("Reaches", step.people_sooner, " sooner"),
    ("Keeps", step.people_kept, " connected"),
  ] {
    if count == 0 { continue }
    if text.is_empty() {
      text.add("{verb} {people(count)}{ending}")
    } else {
      text.add(", {verb.lower_ascii()} {count.with_commas()}{ending}")
    }
  }

  text
}

// What a form edits.
pub table Subject | noun: Str | is_place: Bool {
  site            | "site"    | true
  village         | "village" | true
  team            | "team"    | false
}

pub fn refusal(reason: Refusal, subject: Subject) -> Text {
  noun = subject.noun
  match reason {
    :no_name => "Give the {noun} a name."
    :name_taken if subject.is_place =>
      "Another {noun} already has that name. If they're different places, add the town."
    :name_taken => "Another {noun} already has that name."
    :gone => "This {noun} has been removed in another tab."
    :too_many_teams => "A board can have up to {max_teams} teams."
    :team_is_out => "This team is out on a job. Recall it, or mark the job done, first."
  }
}

// Why a file can't be opened.
pub fn fault(found: Fault) -> Text {
  match found {
    :bad_ids => "That file's ids are mixed up"
    :no_name => "That file has a site or a village with no name"
    :same_site(name) => "That file has two sites named “{name}”"
    :same_village(name) => "That file has two villages named “{name}”"
    :bad_link(name) =>
      "In that file, “{name}” links to itself, to a missing site or twice to one site"
    :bad_village(name) => "In that file, “{name}” serves a missing village or lists one twice"
    :too_many_teams => "That file has more than {max_teams} teams"
    :no_team_name => "That file has a team with no name"
    :same_team(name) => "That file has two teams named “{name}”"
    :bad_errand(name) =>
      "In that file, “{name}” is on a job that it can't do, or that has another crew"
  }
}

pub fn mend(change: Mend) -> Text {
  match change {
    :village(was, now) => {
      parts = listed(was.map(village => {
        name = if name_key(village.name).is_empty() { "A nameless village" } else { village.name }
        "{name} ({people(village.people)})"
      }))

      if was.size == 1 { return "{parts} is now {now.name}." }
      "{parts} are now one village, {now.name}, of {people(now.people)}."
    }
    :site(was, now, serves) => "The site {now.name} {listed(site_mends(was, now, serves))}."
  }
}

fn site_mends(was: Site, now: Site, serves: [Text]) -> List<Text> {
  var changes = List<Text>()
  if now.name != was.name {
    changes.push(if name_key(was.name).is_empty() { "had no name" } else { "was named {was.name}" })
  }

  dropped = was.links.size - now.links.size
  if dropped > 0 {
    changes.push("lost {dropped.with_noun("faulty link", "faulty links")}")
  }

  if now.villages != was.villages {
    changes.push("now serves {if serves.is_empty() { "no village" } else { listed(serves) }}")
  }

  changes
}

pub fn shortened(name: Str, max_bytes: Size) -> Text {
  if name.size <= max_bytes { name } else { "{name.first_bytes(max_bytes).trim()}…" }
}

pub fn listed(items: [Text], last_word: Str = "and") -> Text {
  if items.size < 2 { return items.join("") }
  "{items[..items.size - 1].join(", ")} {last_word} {items[items.size - 1]}"
}

expect [59m, 1h, 125m].map(span) == ["59 min", "1 h", "2 h 5 min"]

expect Subject.all.map(subject => refusal(:name_taken, subject)) == [
  "Another site already has that name. If they're different places, add the town.",
  "Another village already has that name. If they're different places, add the town.",
  "Another team already has that name.",
]

expect listed(["A", "B", "C"]) == "A, B and C" and listed(["A"]) == "A"

test "a step's three kinds of people make one sentence" {
  step = Step {
    work: [],
    person_hours: 1,
    people_restored: 1,
    people_sooner: 2000,
    people_kept: 3,
    useless_alone: [],
    relies_on: [],
    is_blocked: false,
  }

  expect benefit(step) == "Restores 1 person, reaches 2,000 sooner, keeps 3 connected"
}
