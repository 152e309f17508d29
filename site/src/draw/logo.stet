// The bouncing shape itself.
import ../bounce { Bounce, Heading, shape_height, shape_width }
import ./colors
import ./pen { Pen, Point }

// Every bounce changes a heading, and so changes the color.
table color_for(across: Heading, down: Heading) -> Str {
  :forward  | :forward  => "#5eead4"
  :forward  | :backward => "#a78bfa"
  :backward | :forward  => "#fb923c"
  :backward | :backward => "#60a5fa"
}

pub fn logo_color(shape: Bounce) -> Str {
  if shape.is_in_corner() {
    colors.corner
  } else {
    color_for(shape.across.heading, shape.down.heading)
  }
}

// `unit` is the size of one step on each axis.
pub fn draw_logo(pen: Pen, center: Point, unit: Point, color: Str) {
  // It's drawn large and scaled down, since browsers space tiny letters badly.
  size = Point(F64(shape_width), F64(shape_height)) * 10.0
  pen.placed(center, unit / 10.0, () => {
    pen.box(size * -0.5, size, color, radius: 8.0)
    pen.label("BRB", Point(0, -9), 44, colors.night)
    pen.oval(Point(0, 22), Point(46, 8), colors.night)
    pen.oval(Point(0, 22), Point(11, 2.5), color)
  })
}
