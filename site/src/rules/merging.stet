// Another tab may change what a form shows. So each of these takes what was `typed` only where that
// differs from what it `was` when the form opened, and otherwise keeps what's `current`.
import ./sites { Link, SiteId, Village }

pub fn newest<T: Equal + Copy>(typed: T, was: T, current: T) -> T {
  if typed == was { current } else { typed }
}

pub fn newest_items<T: Equal + Copy>(typed: [T], was: [T], current: [T]) -> List<T> {
  kept = current.filter(item => typed.has(item) or not was.has(item))
  kept + typed.filter(item => not was.has(item) and not current.has(item))
}

pub fn newest_links(typed: [Link], was: [Link], current: [Link]) -> List<Link> {
  newest_items(sources(typed), sources(was), sources(current)).map(source => {
    (ours, shown, theirs) =
      (link_from(typed, source), link_from(was, source), link_from(current, source))
    Link {
      source,
      is_cut: newest(ours.is_cut, shown.is_cut, theirs.is_cut),
      repair_hours: newest(ours.repair_hours, shown.repair_hours, theirs.repair_hours),
    }
  })
}

pub fn newest_village(typed: Village, was: Village, current: Village) -> Village {
  Village {
    ..current,
    name: newest(typed.name, was.name, current.name),
    people: newest(typed.people, was.people, current.people),
  }
}

fn sources(links: [Link]) -> List<SiteId> { links.map(link => link.source) }

// A link that isn't there counts as one that has just been added, with nothing typed about it.
fn link_from(links: [Link], source: SiteId) -> Link {
  links.first_where(link => link.source == source) else Link { source }
}

test "a link's hours are saved without undoing its repair" {
  broken = Link { source: SiteId(1), is_cut: true }
  expect newest_links(
    [Link { ..broken, repair_hours: 9 }],
    [broken],
    [Link { ..broken, is_cut: false }],
  ) == [Link { ..broken, is_cut: false, repair_hours: 9 }]
}
