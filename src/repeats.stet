// A reset or a sample that's entered more than once counts once.

// Each item, where it first appears.
pub spec fn distinct<T: Exact>(items: [T]) -> [T] {
  claim have_same_items(result, items)
  claim result.all_distinct(item => item)

  last = items.last() else return []
  rest = items[..items.size - 1]
  if rest.has(last) { distinct(rest) } else { distinct(rest) + [last] }
}

// They differ only in their order and their repeats.
pub spec fn have_same_items<T: Exact>(first: [T], second: [T]) -> Bool {
  (every item in first { second.has(item) }) and every item in second { first.has(item) }
}
