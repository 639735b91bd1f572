test "a table numbers keys as a plain list does" (keys: List<u64>, other: u64) {
  var table = Table.new(), model = List<u64>()
  for key in keys + keys {
    model.push_unique(key)
    expect Int(table.add(key)) == model.find(key)
  }

  for key in keys + [other] { expect table.find(key).map(n => Int(n)) == model.find(key) }
}

test "the lowest and highest keys aren't mistaken for vacant slots" {
  var table = Table.new()
  expect table.find(0) is none and table.find(u64.max_value()) is none
  expect table.add(u64.max_value()) == 0 and table.add(0) == 1
  expect table.find(u64.max_value()) == 0 and table.find(0) == 1
}

test "keys in a regular pattern survive growth, and stay near their home slots" {
  // These step along each field of a key, along a diagonal, by other round numbers, and by a
  // Fibonacci number, which is the worst step for the top half of the product.
  step: u64 = each(
    1,
    1 << 14,
    1 << 28,
    1 << 42,
    0x1000_4001,
    1 << 16,
    1 << 32,
    1 << 48,
    0x1_0001_0001,
    832_040,
  )
  count = 4096
  var table = Table.new()
  for n in 0..count { _ = table.add(u64(n) * step) }

  var distance = 0
  for n in 0..count {
    key = u64(n) * step
    expect table.find(key) == u32(n)
    distance += (probe(table.slots, table.keys, key) - home(key, table.slots.size)).floor_mod(
      table.slots.size
    )
  }

  // Random keys would be a fourteenth of a slot away on average.
  expect distance < count / 3
}
