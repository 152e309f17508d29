// How the shape moves in its window. Everything here is a whole number.

pub const shape_width = 12
pub const shape_height = 8

// How far the shape can travel along one axis, which is the window's size less its own.
pub type Span = Int where 2 <= it <= 100

// Forward is to the right, or down.
pub type Heading = forward | backward

// The shape's motion along one axis. It turns round as it reaches a wall, so it never faces a wall
// that it's touching.
pub data Axis { span: Span, position: Int, heading: Heading }
  where if heading == :forward { 0 <= position < span } else { 0 < position <= span }

pub fn Axis.is_at_wall(self) -> Bool { @position == 0 or @position == @span }

pub fn Axis.steps_to_wall(self) -> Int {
  if @heading == :forward { @span - @position } else { @position }
}

pub fn Axis.next(self) -> Axis {
  claim result.span == @span
  claim result.position == @position + (if @heading == :forward { 1 } else { -1 })
  claim (result.heading != @heading) == result.is_at_wall()

  position = if @heading == :forward { @position + 1 } else { @position - 1 }
  heading: Heading = if position == 0 {
    :forward
  } else if position == @span {
    :backward
  } else {
    @heading
  }

  Axis { span: @span, position, heading }
}

pub data Bounce { across: Axis, down: Axis }

pub fn Bounce.window_width(self) -> Int { @across.span + shape_width }
pub fn Bounce.window_height(self) -> Int { @down.span + shape_height }

pub fn Bounce.next(self) -> Bounce { Bounce { across: @across.next(), down: @down.next() } }

pub fn Bounce.is_in_corner(self) -> Bool {
  spec touches_side = @across.position == 0 or @across.position + shape_width == @window_width()
  spec touches_end = @down.position == 0 or @down.position + shape_height == @window_height()
  claim result == (touches_side and touches_end)

  @across.is_at_wall() and @down.is_at_wall()
}
