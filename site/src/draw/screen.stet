// The screen on the meeting room's wall, with the screensaver's window on it.
import ../bounce { shape_height, shape_width }
import ../game { Game }
import ./colors
import ./frame { Frame, gasp_steps }
import ./logo { draw_logo, logo_color }
import ./pen { Pen, Point }

const window_corner = Point(220, 52)
const full_width = 520.0
const title_height = 20.0

const files: List<Text> = [
  "Q3_final", "Q3_final_v2", "Q3_FINAL_v7", "synergy", "my_resume", "lunch_poll",
]

// The size of one step, in the room's coordinates.
fn unit_of(game: Game) -> F64 { full_width / F64(game.meeting.opening().window_width()) }

fn window_size(game: Game) -> Point {
  Point(F64(game.shape.window_width()), F64(game.shape.window_height())) * unit_of(game)
}

pub fn shape_center(frame: Frame) -> Point {
  middle = frame.position() + Point(F64(shape_width), F64(shape_height)) / 2.0
  window_corner + middle * unit_of(frame.game)
}

pub fn draw_screen(pen: Pen, frame: Frame) {
  pen.box(Point(200, 12), Point(560, 328), "#04060c", radius: 12.0)
  pen.box(Point(209, 21), Point(542, 310), "#2a4a7f", radius: 4.0)
  draw_files(pen)
  draw_window(pen, frame)
  draw_edge(pen, frame.game)
}

// These are uncovered as the window narrows.
fn draw_files(pen: Pen) {
  for i, name in files {
    at = Point(700.0 - F64(i / 3) * 96.0, 72.0 + F64(i % 3) * 88.0)
    pen.box(at - Point(14, 18), Point(28, 36), "#a9bde0", radius: 3.0)
    for y in [-8.0, 0.0, 8.0] {
      pen.line([at + Point(-7, y), at + Point(7, y)], "#5873a3", width: 2.0)
    }

    pen.label(name, at + Point(0, 31), 10, "#a9bde0")
  }
}

fn draw_window(pen: Pen, frame: Frame) {
  spec shape = frame.game.shape
  claim Pen.label(text: "{shape.across.span + 12} × {shape.down.span + 8}") called

  game = frame.game
  size = window_size(game)
  bar = window_corner - Point(0, title_height)
  pen.box(bar, Point(size.x, title_height * 2.0), "#c5cde4", radius: 5.0)
  pen.label("screensaver", bar + Point(9, 11), 11, "#39425f", align: :left)
  pen.label(
    "{game.shape.window_width()} × {game.shape.window_height()}",
    bar + Point(size.x - 9.0, 11),
    12,
    "#161c30",
    align: :right,
  )
  pen.box(window_corner, size, colors.night)

  (center, color, unit) = (shape_center(frame), logo_color(game.shape), unit_of(game))
  pen.clipped(window_corner, size, () => pen.glow(center, 130, color))
  draw_callout(pen, frame, window_corner + size / 2.0)
  draw_logo(pen, center, Point(unit, unit), color)
}

fn draw_callout(pen: Pen, frame: Frame, at: Point) {
  claim if frame.recent_miss() is some(miss) {
    Pen.label(text: "Missed by {miss.gap}!") called
      and Pen.label(text: "+{5 - miss.gap} watching") called
  }

  if frame.game.phase == :cornered { pen.label("CORNER!", at, 40, colors.corner) }
  miss = frame.recent_miss() else return
  age = (frame.step() - F64(miss.step)) / F64(gasp_steps)
  pen.faded(3.0 * (1.0 - age), () => {
    pen.label("Missed by {miss.gap}!", at - Point(0, 10.0 + 10.0 * age), 30, colors.near_miss)
    pen.label(
      "+{miss.watchers_drawn()} watching",
      at + Point(0, 22.0 - 10.0 * age),
      18,
      colors.text,
    )
  })
}

fn draw_edge(pen: Pen, game: Game) {
  size = window_size(game)
  color = if game.is_held() { colors.path } else { "#c5cde4" }
  top = window_corner + Point(size.x, 0)
  grip = top + Point(0, size.y / 2.0)
  pen.box(top, Point(3, size.y), color)
  pen.box(grip - Point(0, 22), Point(8, 44), color, radius: 3.0)
  if game.is_held() {
    pen.glow(grip, 60, colors.path)
    pen.polygon([grip + Point(12, 0), grip + Point(26, -11), grip + Point(26, 11)], color)
  }
}
