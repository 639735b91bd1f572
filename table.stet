// A flat hash table that numbers 64-bit keys in the order that they're added. It uses linear
// probing. A slot holds just a number, so there can be enough of them that a probe seldom needs a
// second one, which the processor would have no way to predict.

const vacant = u32.max_value()

// Returns how many slots some keys need at least. A large table is slowed more by its size than by
// its collisions, so it's kept fuller.
fn slots_needed(keys: Size) -> Int { min(8 * keys, 2 * keys + (1 << 17)) }

pub type Table { slots: List<u32>, pub readonly keys: List<u64> } where slots.size.is_power_of_two()
  // A probe always reaches a vacant slot, and so ends. It finds each key that's there.
  tested claim @slots.count(number => number != vacant) == @keys.size
    and @keys.size * 2 <= @slots.size
    and every number, key in @keys { @slots[probe(@slots, @keys, key)] == u32(number) }

// It grows if it's given more keys than `room`.
pub fn Table.new(room: Size = 0) -> Table {
  Table { slots: List.filled(1 << (slots_needed(max(room, 2)) - 1).bit_width(), vacant), keys: [] }
}

pub inline fn Table.find(self, key: u64) -> u32? {
  claim if result is some(number) { number < @keys.size }

  var at = home(key, @slots.size)
  loop {
    number = @slots[at]
    if (try @keys.get(number)) == key { return number }
    at = (at + 1) & (@slots.size - 1)
  }
}

// Starts to bring a key's slot into the cache.
pub inline fn Table.prefetch(self, key: u64) { @slots.prefetch(home(key, @slots.size)) }

// Returns the key's number. A new key gets the next one, counting from 0.
pub inline fn Table.add(edit self, key: u64) -> u32 { @find(key) else @add_new(key) }

fn Table.add_new(edit self, key: u64) -> u32 {
  if @keys.size >= vacant { panic("a grid has no more keys than rows") }

  number = u32(@keys.size)
  @slots[probe(@slots, @keys, key)] = number
  @keys.push(key)
  if slots_needed(@keys.size) > @slots.size { @slots = slots_for(@keys, @slots.size * 2) }
  number
}

fn slots_for(keys: [u64], count: Size) -> List<u32> {
  var slots = List.filled(count, vacant)
  for number, key in keys { slots[probe(slots, keys, key)] = u32(number) }
  slots
}

// Returns the slot that has the key, or else the vacant one where it belongs.
inline fn probe(slots: [u32], keys: [u64], key: u64) -> Size {
  var at = home(key, slots.size)
  while slots[at] != vacant and keys[slots[at]] != key { at = (at + 1) & (slots.size - 1) }
  at
}

// Keys come in lines, planes and lattices, and the top or bottom half of a product would crowd some
// of those into a few slots. So the two are folded together.
inline fn home(key: u64, slot_count: Size) -> Size {
  odd: u64 = 0x9e37_79b9_7f4a_7c15
  Int(((key *% odd) ^ key.mul_high(odd)) & u64(slot_count - 1))
}
