import ./bounce { heading_out }

// Every position and heading has come round again within this many steps.
fn watch_for_corner(start: Bounce) -> Int? {
  var shape = start
  for steps in 1..=4 * start.across.span * start.down.span {
    shape = shape.next()
    if shape.is_in_corner() { return steps }
  }

  none
}

test "the forecast agrees with watching the shape" (start: Bounce) {
  expect steps_to_corner(start) == watch_for_corner(start)
}

// A shape that's in a corner now is told of the next one.
expect steps_to_corner(heading_out(0, 0, 3, 2)) == 6
expect steps_to_corner(heading_out(0, 0, 100, 99)) == 9900
expect steps_to_corner(heading_out(4, 2, 5, 3)) == 1
expect steps_to_corner(heading_out(1, 0, 6, 4)) is none
