test "the corners on the map's line are just those that the shape strikes" (start: Bounce) {
  var shape = start, struck = Set<Int>()
  for step in 1..=500 {
    shape = shape.next()
    if shape.is_in_corner() { struck.add(step) }
  }

  corners = tiles_along(start, 500, 10).flat_map(tile => tile.corners)
  on_line = corners.filter(corner => corner.off_line() == 0 and 1 <= corner.across <= 500)
  expect Set.of(on_line.map(corner => corner.across)) == struck
}

test "the tiles stay put, and keep their shades, as the shape moves" (shape: Bounce) {
  before = tiles_along(shape, 50, 10)
  for tile in tiles_along(shape.next(), 49, 10) {
    corners =
      tile.corners.map(corner => Corner { across: corner.across + 1, down: corner.down + 1 })
    expect before.has(Tile { ..tile, corners })
  }
}

test "the map has a dot for every two walls that are hit within its reach" (start: Bounce) {
  var shape = start, sides = List<Int>(), ends = List<Int>()
  for step in 1..=120 {
    shape = shape.next()
    if shape.across.is_at_wall() { sides.push(step) }
    if shape.down.is_at_wall() { ends.push(step) }
  }

  dots = Set.of(tiles_along(start, 120, 20).map(tile => tile.corners[0]))
  for across in sides {
    for down in ends {
      if (across - down).abs() <= 20 { expect dots.has(Corner { across, down }) }
    }
  }
}
