// Words for claims about lists that have no repeats.

pub spec fn is_distinct<T: Exact + Equal>(items: [T]) -> Bool {
  every j in 0..items.size {
    every i in 0..j { items[i] != items[j] }
  }
}

// Keeps each item where it first comes up.
pub spec fn without_repeats<T: Exact + Equal>(items: [T]) -> [T] {
  claim every item in items { result.has(item) }
  claim every item in result { items.has(item) }
  claim is_distinct(result) and result.size <= items.size

  last = items.last() else return []
  earlier = without_repeats(items[..items.size - 1])
  if earlier.has(last) { earlier } else { earlier + [last] }
}

// Repeats can be dropped before the items are renamed, if no two get the same name.
pub proof fn renaming_keeps_repeats<T: Exact + Equal, U: Exact + Equal>(
  items: [T],
  name: fn(T) -> U,
) {
  require every a in items {
    every b in items { a == b or name(a) != name(b) }
  }

  decreases items.size
  claim without_repeats(items).map(name) == without_repeats(items.map(name))

  if items.size > 0 {
    earlier = items[..items.size - 1]
    renaming_keeps_repeats(earlier, name)
  }
}

// The first `count` lists, one after another.
pub spec fn joined<T: Exact + Equal>(lists: [[T]], count: Int) -> [T] {
  if 0 < count <= lists.size { joined(lists, count - 1) + lists[count - 1] } else { [] }
}

pub proof fn joined_has<T: Exact + Equal>(lists: [[T]], count: Int, item: T) {
  require 0 <= count <= lists.size
  claim joined(lists, count).has(item) == any j in 0..count { lists[j].has(item) }
}

pub proof fn joined_grows<T: Exact + Equal>(lists: [[T]], low: Int, high: Int) {
  require 0 <= low <= high <= lists.size
  claim joined(lists, low).is_prefix_of(joined(lists, high))
}

pub proof fn one_more_item<T: Exact + Equal>(items: [T], last: T) {
  claim without_repeats(items + [last])
    == if items.has(last) { without_repeats(items) } else { without_repeats(items) + [last] }
}

pub proof fn repeats_of_join<T: Exact + Equal>(a: [T], b: [T]) {
  decreases b.size
  claim without_repeats(a + b)
    == without_repeats(a) + without_repeats(b).filter(item => not a.has(item))

  // An importer proves this again, and doesn't find a proof without these steps.
  if b.size > 0 {
    (earlier, last) = (b[..b.size - 1], b[b.size - 1])
    repeats_of_join(a, earlier)
    prove a + b == (a + earlier) + [last] and b == earlier + [last]
    one_more_item(a + earlier, last)
    one_more_item(earlier, last)
    prove (a + earlier).has(last) == (a.has(last) or earlier.has(last))
    filter_join(without_repeats(earlier), [last], item => not a.has(item))
  }
}

pub proof fn no_repeats<T: Exact + Equal>(items: [T]) {
  require is_distinct(items)
  decreases items.size
  claim without_repeats(items) == items

  if items.size > 0 { no_repeats(items[..items.size - 1]) }
}

// Either half of a join can be swapped for one that differs only in its repeats.
pub proof fn repeats_of_pairs<T: Exact + Equal>(a: [T], b: [T], c: [T], d: [T]) {
  require without_repeats(a) == without_repeats(c), without_repeats(b) == without_repeats(d)
  claim without_repeats(a + b) == without_repeats(c + d)

  repeats_of_join(a, b)
  repeats_of_join(c, d)
  same_new_items(without_repeats(b), a, c)
}

// Each list's own repeats can be dropped first.
pub proof fn repeats_of_parts<T: Exact + Equal>(lists: [[T]], shorter: [[T]], count: Int) {
  require 0 <= count <= lists.size, shorter.size == lists.size
  require every j, list in lists { shorter[j] == without_repeats(list) }
  decreases count
  claim without_repeats(joined(shorter, count)) == without_repeats(joined(lists, count))

  if count > 0 {
    repeats_of_parts(lists, shorter, count - 1)
    (a, b, last) = (joined(shorter, count - 1), joined(lists, count - 1), shorter[count - 1])
    repeats_of_join(a, last)
    repeats_of_join(b, lists[count - 1])
    no_repeats(last)
    same_new_items(last, a, b)
  }
}

proof fn same_new_items<T: Exact + Equal>(items: [T], a: [T], b: [T]) {
  require every item in items { a.has(item) == b.has(item) }
  decreases items.size
  claim items.filter(item => not a.has(item)) == items.filter(item => not b.has(item))

  if items.size > 0 { same_new_items(items[..items.size - 1], a, b) }
}
