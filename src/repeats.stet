// A reset or a sample that's entered more than once counts once.

pub fn without_repeats<T: Key + Copy>(items: [T]) -> List<T> {
  claim result == distinct(items)

  var seen = Set<T>(), kept = List<T>()
  for at, item in items {
    invariant every other: T { seen.has(other) == items[..at].has(other) }

    if not seen.has(item) { kept.push(item) }
    seen.add(item)
  }

  kept
}

// Each item, where it first appears.
pub spec fn distinct<T: Exact>(items: [T]) -> [T] {
  claim have_same_items(result, items)
  claim result.all_distinct(item => item)

  last = items.last() else return []
  rest = items[..items.size - 1]
  if rest.has(last) { distinct(rest) } else { distinct(rest) + [last] }
}

// They differ only in their order and their repeats.
pub spec fn have_same_items<T: Exact>(first: [T], second: [T]) -> Bool {
  (every item in first { second.has(item) }) and every item in second { first.has(item) }
}
