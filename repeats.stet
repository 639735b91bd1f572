// Words for claims about lists that have no repeats.

pub spec fn is_distinct<T: Exact + Equal>(items: [T]) -> Bool {
  every j in 0..items.size {
    every i in 0..j { items[i] != items[j] }
  }
}

// Keeps each item where it first comes up.
pub spec fn without_repeats<T: Exact + Equal>(items: [T]) -> [T] {
  claim every item in items { result.has(item) }
  claim every item in result { items.has(item) }
  claim is_distinct(result) and result.size <= items.size

  last = items.last() else return []
  earlier = without_repeats(items[..items.size - 1])
  if earlier.has(last) { earlier } else { earlier + [last] }
}

// Repeats can be dropped before the items are renamed, if no two get the same name.
pub proof fn renaming_keeps_repeats<T: Exact + Equal, U: Exact + Equal>(
  items: [T],
  name: fn(T) -> U,
) {
  require every a in items {
    every b in items { a == b or name(a) != name(b) }
  }

  decreases items.size
  claim without_repeats(items).map(name) == without_repeats(items.map(name))

  if items.size > 0 {
    earlier = items[..items.size - 1]
    renaming_keeps_repeats(earlier, name)
    prove items.map(name)[..items.size - 1] == earlier.map(name)
  }
}
