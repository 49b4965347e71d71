const always = hours.between(0, horizon)

fn gateway(works: Hours) -> Node { Node { works, is_gateway: true, feeds: [] } }

fn fed_by(sources: [Size], works: Hours = always) -> Node {
  Node { works, is_gateway: false, feeds: sources.map(source => Feed { source, works: always }) }
}

test "signal passes down a chain, in whatever order that's listed" {
  morning = hours.between(0, 5)
  expect live_hours([fed_by([1]), fed_by([2]), gateway(morning)]) == [morning, morning, morning]
}

test "a dead node stops the signal" {
  nodes = [gateway(always), fed_by([0], works: no_hours), fed_by([1])]
  expect live_hours(nodes) == [always, no_hours, no_hours]
}

test "a ring doesn't feed itself" {
  expect live_hours([fed_by([1]), fed_by([0]), fed_by([2])]) == [no_hours, no_hours, no_hours]
}

test "either of two feeds will do" {
  nodes = [gateway(hours.between(0, 20)), gateway(hours.between(10, 30)), fed_by([0, 1])]
  expect live_hours(nodes)[2] == hours.between(0, 30)
}
