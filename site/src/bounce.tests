// A shape that's heading down and to the right.
pub fn heading_out(x: Int, y: Int, across: Span, down: Span) -> Bounce {
  Bounce {
    across: Axis { span: across, position: x, heading: :forward },
    down: Axis { span: down, position: y, heading: :forward },
  }
}

test "the shape turns at each wall, and only two walls at once make a corner" {
  var bounce = heading_out(0, 0, 3, 2)
  var path = List<(Int, Int, Bool)>()
  for _ in 0..7 {
    bounce = bounce.next()
    path.push((bounce.across.position, bounce.down.position, bounce.is_in_corner()))
  }

  expect path == [
    (1, 1, false), (2, 2, false), (3, 1, false), (2, 0, false), (1, 1, false), (0, 2, true),
    (1, 1, false),
  ]
}

test "the window has room for the shape and its travel" {
  bounce = heading_out(0, 0, 54, 26)
  expect (bounce.window_width(), bounce.window_height()) == (66, 34)
}
