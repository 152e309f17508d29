test "the corners on the map's line are just those that the shape strikes" (start: Bounce) {
  var shape = start, struck = Set<Int>()
  for step in 1..=500 {
    shape = shape.next()
    if shape.is_in_corner() { struck.add(step) }
  }

  corners = tiles_along(start, 500, 10).flat_map(tile => tile.corners)
  on_line = corners.filter(corner => corner.off_line() == 0 and 1 <= corner.across <= 500)
  expect Set.of(on_line.map(corner => corner.across)) == struck
}

test "the tiles stay put, and keep their shades, as the shape moves" (shape: Bounce) {
  before = tiles_along(shape, 50, 10)
  for tile in tiles_along(shape.next(), 49, 10) {
    corners =
      tile.corners.map(corner => Corner { across: corner.across + 1, down: corner.down + 1 })
    expect before.has(Tile { ..tile, corners })
  }
}
