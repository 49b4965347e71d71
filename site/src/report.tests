import test_tabs { open_tab }
import ./rules/samples { board_of, tower }
import ./views/boards { towers_behind_a_ridge }
import ./views/pages { copied_lines, open_board, open_older_example }

with test_tabs

test "the report says what the page does" {
  lines = copied_lines(open_tab("/"))
  for line in [
    "37,400 of 71,300 people have signal.",
    "5 of 16 sites are live.",
    "In 4 h, 7,500 people: Fuel runs out at Bato Ridge, which cuts off Baras.",
    "Repair Codon: Team Agila, due in 5 h.",
    "Team Agila: Repair Codon, 9:00 AM to 2:00 PM, sent and due in 5 h.",
    "1. Refuel Bato Ridge. Keeps 11,000 people connected. Fuel for Bato Ridge: 1 trip of 2 h, leave within 2 h.",
    "7. Repair Bagamanoc + Refuel Bagamanoc (once reachable). Restores 3,000 people. Fuel for Bagamanoc: 1 trip of 2 h, leave within 5 h.",
    "Caramoran: Waiting for the link from Codon.",
  ] {
    expect lines.has(line)
  }
}

test "the report gives a step's trips and their times" {
  expect copied_lines(open_board(board_of(towers_behind_a_ridge(), [9000]))).has(
    "1. Repair Ridge + Refuel Town. Restores 9,000 people. Fuel for Town: 5 trips of 2 h, one every 8 h, the first must leave within 6 h."
  )
}

test "a report ends with the last step, or else says that there are more" {
  count = each(9..=12)
  sites = List.filled_by(
    count,
    at => tower("Site {at + 1}", stage: :assessed, serves: [at + 1], is_gateway: true),
  )
  lines = copied_lines(open_board(board_of(sites, List.filled_by(count, at => 100 - at))))
  expect lines.last()
    == if count <= 10 {
      "{count}. Repair Site {count}. Restores {101 - count} people."
    } else {
      "More steps follow on the board."
    }
}

test "a board with no teams reports its crews, and no schedule" {
  lines = copied_lines(open_older_example())
  expect lines.has("Repair Codon") and not lines.has("SCHEDULE") and not lines.has("DOESN'T FIT")
}
