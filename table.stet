// A flat hash table that numbers 64-bit keys in the order that they're added. It uses linear
// probing, and is kept at most half full, since most probes are for bricks that aren't there.

// Every key is a possible brick, so it's the number that marks a slot as vacant.
const vacant = u32.max_value()

type Slot { key: u64 = 0, number: u32 = vacant }

pub type Table { slots: List<Slot>, pub readonly size: Size } where slots.size.is_power_of_two()
  // A probe always reaches a vacant slot, and so ends. It finds each key that's there.
  tested claim @slots.count(slot => slot.number != vacant) == @size
    and @size * 2 <= @slots.size
    and every at, slot in @slots { slot.number == vacant or probe(@slots, slot.key) == at }

pub fn Table.new() -> Table { Table { slots: List.filled(8, Slot {}), size: 0 } }

pub inline fn Table.find(self, key: u64) -> u32? {
  number = @slots[probe(@slots, key)].number
  if number == vacant { none } else { number }
}

// Returns the key's number. A new key gets the next one, counting from 0.
pub inline fn Table.add(edit self, key: u64) -> u32 {
  at = probe(@slots, key)
  if @slots[at].number != vacant { return @slots[at].number }
  if @size >= vacant { panic("a grid has no more keys than rows") }

  number = u32(@size)
  @slots[at] = Slot { key, number }
  @size += 1
  if @size * 2 > @slots.size { @slots = doubled(@slots) }
  number
}

fn doubled(slots: [Slot]) -> List<Slot> {
  var larger = List.filled(slots.size * 2, Slot {})
  for slot in slots {
    if slot.number != vacant { larger[probe(larger, slot.key)] = slot }
  }

  larger
}

// Returns the slot that has the key, or else the vacant one where it belongs.
inline fn probe(slots: [Slot], key: u64) -> Size {
  var at = home(key, slots.size)
  while slots[at].number != vacant and slots[at].key != key { at = (at + 1) & (slots.size - 1) }
  at
}

// Keys come in lines, planes and lattices, and a single multiplication crowds some of those into
// a few slots. So the product's halves are folded together and multiplied again.
inline fn home(key: u64, slot_count: Size) -> Size {
  odd: u64 = 0x9e37_79b9_7f4a_7c15
  mixed = ((key *% odd) ^ key.mul_high(odd)) *% odd
  Int(mixed.mul_high(u64(slot_count)))
}
