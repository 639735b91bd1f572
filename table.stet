// A flat hash table that numbers 64-bit keys in the order that they're added. It uses linear
// probing. A slot holds just a number, so there can be enough of them that a probe seldom needs a
// second one, which the processor would have no way to predict.

import ./repeats { is_distinct }

const vacant = u32.max_value()

// How many keys ahead a slot is fetched. A large table's slots are seldom in the cache, and this is
// far enough for one to arrive by its turn, while the waits for the others overlap.
const lookahead = 16

// Returns how many slots some keys need at least. A large table is slowed more by its size than by
// its collisions, so it's kept fuller.
fn slots_needed(keys: Size) -> Int { min(8 * keys, 2 * keys + (1 << 17)) }

pub type Table { slots: List<u32>, pub readonly keys: List<u64> } where slots.size.is_power_of_two()
  // Each key has one number, and a probe for it comes to that before any vacant slot.
  claim is_distinct(@keys)
  claim @keys.size <= vacant and finds_all(@slots, @keys)

  // At least half of the slots are vacant, for probes to end at.
  claim @slots.count(number => number != vacant) == @keys.size and @keys.size * 2 <= @slots.size

// It grows if it's given more keys than `room`.
pub fn Table.new(room: Size = 0) -> Table {
  claim result.keys.is_empty()

  Table { slots: List.filled(1 << (slots_needed(max(room, 2)) - 1).bit_width(), vacant), keys: [] }
}

pub inline fn Table.find(self, key: u64) -> u32? {
  claim if result is some(number) { number < @keys.size and @keys[number] == key }
  claim if result is none { not @keys.has(key) }

  var at = home(key, @slots.size)
  loop {
    invariant 0 <= at < @slots.size and has_passed(@slots, @keys, key, at)

    number = @slots[at]
    if (try @keys.get(number)) == key { return number }
    at = (at + 1) & (@slots.size - 1)
  }
}

// Starts to bring a key's slot into the cache.
pub inline fn Table.prefetch(self, key: u64) { @slots.prefetch(home(key, @slots.size)) }

// Does that for a later key, in a loop that adds these keys in order and has come to number `at`.
pub inline fn Table.prefetch_ahead(self, keys: [u64], at: Int) {
  if keys.get(at + lookahead) is some(later) { @prefetch(later) }
}

// Returns the key's number. A new key gets the next one, counting from 0.
pub inline fn Table.add(edit self, key: u64) -> u32 {
  claim @keys == if (old @keys).has(key) { old @keys } else { old @keys + [key] }
  claim result < @keys.size and @keys[result] == key

  @find(key) else @add_new(key)
}

fn Table.add_new(edit self, key: u64) -> u32 {
  proved require not @keys.has(key)
  claim @keys == old @keys + [key] and result == old @keys.size

  if @keys.size >= vacant { panic("a grid has no more keys than rows") }

  number = u32(@keys.size)
  insert(edit @slots, @keys, key)
  @keys.push(key)
  if slots_needed(@keys.size) > @slots.size { @slots = slots_for(@keys, @slots.size * 2) }
  number
}

fn slots_for(keys: [u64], count: Size) -> List<u32> {
  proved require count.is_power_of_two() and is_distinct(keys) and keys.size <= vacant
  claim result.size == count and finds_all(result, keys)
  claim result.count(number => number != vacant) == keys.size

  var slots = List.filled(count, vacant)
  for done, key in keys { insert(edit slots, keys[..done], key) }

  slots
}

// Gives a slot to the key that comes after these.
inline fn insert(edit slots: [u32], keys: [u64], key: u64) {
  proved require slots.size.is_power_of_two() and finds_all(slots, keys)
  proved require not keys.has(key) and keys.size < vacant
  claim finds_all(slots, keys + [key])
  claim slots.count(number => number != vacant) == (old slots).count(number => number != vacant) + 1

  at = probe(slots, keys, key)
  slots[at] = u32(keys.size)
}

// Returns the slot that has the key, or else the vacant one where it belongs.
inline fn probe(slots: [u32], keys: [u64], key: u64) -> Size {
  proved require slots.size.is_power_of_two()
  claim result < slots.size and has_passed(slots, keys, key, result)
  claim slots[result] == vacant or keys.get(slots[result]) == key

  var at = home(key, slots.size)
  while slots[at] != vacant and keys[slots[at]] != key { at = (at + 1) & (slots.size - 1) }

  at
}

// Keys come in lines, planes and lattices, and the top or bottom half of a product would crowd some
// of those into a few slots. So the two are folded together.
inline fn home(key: u64, slot_count: Size) -> Size {
  require slot_count > 0
  claim never panics

  odd: u64 = 0x9e37_79b9_7f4a_7c15
  Int(((key *% odd) ^ key.mul_high(odd)) & u64(slot_count - 1))
}

// Whether the slots have just these keys' numbers, each where a probe would find it.
spec fn finds_all(slots: [u32], keys: [u64]) -> Bool {
  (every number in slots { number == vacant or number < keys.size })
    and every number, key in keys { leads_to(slots, key, number) }
}

spec fn leads_to(slots: [u32], key: u64, number: Int) -> Bool {
  any end in 0..slots.size {
    slots[end] == number and every at in 0..slots.size {
      if is_on_way(key, slots.size, at, end) { slots[at] != vacant }
    }
  }
}

// Whether the slots that a probe passes on its way to `end` all have other keys.
spec fn has_passed(slots: [u32], keys: [u64], key: u64, end: Int) -> Bool {
  every at in 0..slots.size {
    if is_on_way(key, slots.size, at, end) { slots[at] < keys.size and keys[slots[at]] != key }
  }
}

// A probe goes on from the last slot to the first.
spec fn is_on_way(key: u64, slot_count: Int, at: Int, end: Int) -> Bool {
  if not 0 < slot_count <= 1 << 56 { return false }
  start = home(key, slot_count)
  if start <= end { start <= at < end } else { start <= at or at < end }
}
