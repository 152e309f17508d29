// The unfolded map of the whole meeting. It's turned so that the shape's line lies level, which
// makes it a timeline too: further right is later.
import ../game { Game }
import ../meeting { Stars, first_step_for }
import ../outlook { Outlook }
import ../unfolded { tiles_along }
import ./colors
import ./frame { Frame }
import ./logo { draw_logo, logo_color }
import ./map_layout { Layout, end_share, reach, ruler_height }
import ./map_misses { draw_miss_labels, draw_near_miss }
import ./map_rings { draw_rings }
import ./pen { Pen, Point }

// The pixels that "DUE TO END" needs to the left of the deadline, with a gap on each side of it.
const deadline_words_room = 94.0

// About how wide "NEXT CALL" is, for the line under it.
const call_words_width = 62.0

pub fn draw_map(pen: Pen, frame: Frame, outlook: Outlook) {
  game = frame.game
  layout = Layout(pen.size, game.length())
  here = layout.on_line(frame.step())
  pen.box(Point(0, 0), pen.size, "#0e1324")
  pen.clipped(Point(here.x, 0), pen.size, () => draw_tiles(pen, layout, game))
  draw_deadline(pen, layout, game)
  draw_ruler(pen, layout, game.length())
  if game.next_call() is some(step) { draw_next_call(pen, layout, step) }

  finish = layout.on_line(F64(outlook.ending.step))
  pen.line([layout.on_line(0), Point(pen.size.x, here.y)], "#5b6790", width: 2.0, is_dotted: true)
  pen.line([here, finish], colors.path, width: 2.5)
  for miss in outlook.ending.near_misses { draw_near_miss(pen, layout, miss, game.step) }

  hit = if outlook.ending.phase == :cornered { some(outlook.ending.step) } else { none }
  draw_rings(pen, layout, outlook.rings, hit)
  if layout.is_roomy() {
    draw_miss_labels(pen, layout, outlook.ending.near_misses, game.step, hit)
  }

  if hit is not none { draw_hit(pen, finish) }
  draw_logo(pen, here, Point(2.2, 2.2), logo_color(game.shape))

  // On a phone the shape would cover this, in the meeting's last steps.
  if outlook.too_late is some(step) { draw_late_corner(pen, layout, step) }
}

fn draw_tiles(pen: Pen, layout: Layout, game: Game) {
  steps = (layout.size.x / layout.step_width).to_int_clamped(0, 2 * game.length()) - game.step
  tiles = tiles_along(game.shape, max(steps, 0), reach)
  pen.box(Point(0, 0), pen.size, "#182040")
  for tile in tiles {
    if tile.is_mirrored {
      pen.polygon(tile.corners.map(corner => layout.place(corner, game.step)), "#222c55")
    }
  }

  for tile in tiles {
    pen.disc(layout.place(tile.corners[0], game.step), 1.8 * layout.mark_scale(), "#7583b8")
  }
}

fn draw_deadline(pen: Pen, layout: Layout, game: Game) {
  top = Point(layout.on_line(F64(game.length())).x, 0)
  pen.box(top, pen.size, "{colors.night}b0")
  pen.line([top, top + Point(0, pen.size.y)], colors.text, width: 2.0)
  words = if game.is_end_final() { "MEETING ENDS" } else { "DUE TO END" }
  pen.label(words, top + Point(-8, 13), 11, colors.text, align: :right)
}

// On a small map the deadline's words reach past the call, so the line bends to a label of its own.
fn draw_next_call(pen: Pen, layout: Layout, step: Int) {
  x = layout.on_line(F64(step)).x
  label_end = min(x, pen.size.x * end_share - deadline_words_room)
  pen.label("NEXT CALL", Point(label_end, 13), 11, colors.call, align: :right)
  pen.line(
    [Point(label_end - call_words_width, 22), Point(x, 22), Point(x, pen.size.y - ruler_height)],
    colors.call,
    width: 2.0,
  )
}

table band_color(stars: Stars) -> Str {
  3    => "#5c4a1c"
  2    => "#37322a"
  else => "#1c2033"
}

fn draw_ruler(pen: Pen, layout: Layout, length: Int) {
  top = pen.size.y - ruler_height
  var right = layout.on_line(F64(length)).x - 1.0
  for stars in reverse 1..=3 {
    left = layout.on_line(F64(first_step_for(stars, length))).x
    pen.box(Point(left, top), Point(right - left, ruler_height), band_color(stars))
    pen.faded(
      0.045 * F64(stars - 1),
      () => pen.box(Point(left, 0), Point(right - left, top), colors.corner),
    )
    pen.label(
      "★".repeat(stars),
      Point((left + right) / 2.0, top + 12.0),
      min(14.0, pen.size.x / 34.0),
      colors.corner,
    )
    right = left
  }
}

fn draw_hit(pen: Pen, at: Point) {
  pen.glow(at, 70, colors.corner)
  draw_diamond(pen, at, 1.0, colors.corner)
}

fn draw_late_corner(pen: Pen, layout: Layout, step: Int) {
  scale = layout.mark_scale()
  var at = layout.on_line(F64(step))
  if at.x > pen.size.x {
    // The diamond and its arrow both fit after the deadline, where they can't seem to be in time.
    edge = Point(pen.size.x, at.y)
    arrow = [Point(-9, -7), Point(-2, 0), Point(-9, 7)].map(tip => edge + tip * scale)
    pen.line(arrow, colors.too_late, width: 2.0)
    at = edge - Point(23.0 * scale, 0)
  }

  draw_diamond(pen, at, 0.75 * scale, colors.too_late)
}

fn draw_diamond(pen: Pen, at: Point, scale: F64, color: Str) {
  tips = [Point(0, -18), Point(14, 0), Point(0, 18), Point(-14, 0)]
  pen.polygon(tips.map(tip => at + tip * scale), color)
}
