fn triples(window: Window) -> List<(Int, Int, Int)> {
  window.offsets.map(offset => (Int(offset.x), Int(offset.y), Int(offset.z)))
}

test "an odd side is centered, and an even one has its extra cell above zero" {
  expect triples(Window.cube(1)) == [(0, 0, 0)]
  expect triples(Window.box(3, 1, 1)) == [(-1, 0, 0), (0, 0, 0), (1, 0, 0)]
  expect triples(Window.box(1, 2, 1)) == [(0, 0, 0), (0, 1, 0)]
  expect triples(Window.box(1, 1, 4)) == [(0, 0, -1), (0, 0, 0), (0, 0, 1), (0, 0, 2)]
}

test "in a box, z varies fastest and x slowest" {
  var expected = List<(Int, Int, Int)>()
  for x in 0..=1 {
    for y in -1..=1 {
      for z in -2..=2 { expected.push((x, y, z)) }
    }
  }

  expect triples(Window.box(2, 3, 5)) == expected
}

test "a block window starts at zero, and has z varying fastest" {
  expect triples(Window.block(Stride { x: 2, y: 1, z: 3 }))
    == [(0, 0, 0), (0, 0, 1), (0, 0, 2), (1, 0, 0), (1, 0, 1), (1, 0, 2)]
}

test "dilation multiplies each axis" {
  expect triples(Window { offsets: [Offset { x: -1, y: 2, z: 3 }] }.dilated(5)) == [(-5, 10, 15)]
}
