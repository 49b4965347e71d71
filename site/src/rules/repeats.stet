// Finding and dropping the items that a list has twice.

// The first item that has the same key as an earlier one.
pub fn first_repeat<T, K: Key + Copy>(items: [T], key: fn(T) -> K) -> read T? {
  claim (result is none) == items.all_distinct(key)

  var seen = Set<K>()
  for at, item in items {
    invariant items[..at].all_distinct(key)
    invariant every other: K {
      seen.has(other) == any earlier in items[..at] { key(earlier) == other }
    }

    if not seen.add(key(item)) { return item }
  }

  none
}

// Keeps the first item with each key.
pub fn without_repeats<T: Copy + Equal, K: Equal>(items: [T], key: fn(T) -> K) -> List<T> {
  claim result.all_distinct(key)
  claim every item in result { items.has(item) }
  claim if items.all_distinct(key) { result == items }

  var kept = List<T>()
  for at, item in items {
    invariant if items.all_distinct(key) { kept == items[..at] }

    if not kept.any(other => key(other) == key(item)) { kept.push(item) }
  }

  kept
}

expect without_repeats([12, 3, 15, 21, 7], number => number / 10) == [12, 3, 21]
