// The unfolded map of the whole meeting. It's turned so that the shape's line lies level, which
// makes it a timeline too: further right is later.
import ../game { Game }
import ../label_row { Slot, spread }
import ../meeting { Stars, first_step_for }
import ../near_miss { NearMiss }
import ../outlook { Outlook }
import ../rings { Ring }
import ../unfolded { Corner, tiles_along }
import ./colors
import ./frame { Frame }
import ./logo { draw_logo, logo_color }
import ./pen { Pen, Point, whole_pixels }

const left_margin = 20.0
const ruler_height = 24.0

// The meeting ends this far across the map, and the rest shows a little of what comes too late.
const end_share = 0.93

// How many steps off the line the map reaches, on each side.
const reach = 100

// The rings' labels are in a row of their own, which even the lowest map has room for over its
// ruler. A label gets this many pixels of it for each width that it lists.
const labels_below_line = 28.0
const label_height = 14.0
const pixels_per_width = 24

// The near misses' labels have a row on each side of the line, between the rings and other words.
const miss_labels_off_line = 17.0
const miss_label_width = 16
const crowded_gap = 20.0

data Layout { size: Point, line_y: F64, step_width: F64 }

fn Layout.new(size: Point, length: Int) -> Layout {
  step_width = (size.x * end_share - left_margin) / F64(length)
  Layout { size, line_y: (size.y - ruler_height) / 2.0, step_width }
}

// A small map has smaller marks, and no room to label them all.
fn Layout.is_roomy(self) -> Bool { @size.x > 560.0 }

fn Layout.mark_scale(self) -> F64 {
  if @is_roomy() { 1.0 } else { 0.6 }
}

fn Layout.on_line(self, step: F64) -> Point { Point(left_margin + step * @step_width, @line_y) }

// Where a label would be, if it were centered on this step.
fn Layout.slot_on(self, step: Int, width: Size) -> Slot {
  Slot { left: whole_pixels(@on_line(F64(step)).x) - width / 2, width }
}

fn Layout.place(self, corner: Corner, now: Int) -> Point {
  @on_line(F64(now) + corner.along_line()) - Point(0, F64(corner.off_line()) * @line_y / F64(reach))
}

pub fn draw_map(pen: Pen, frame: Frame, outlook: Outlook) {
  game = frame.game
  layout = Layout(pen.size, game.length())
  here = layout.on_line(frame.step())
  pen.box(Point(0, 0), pen.size, "#0e1324")
  pen.clipped(Point(here.x, 0), pen.size, () => draw_tiles(pen, layout, game))
  draw_deadline(pen, layout, game)
  draw_ruler(pen, layout, game.length())
  if game.next_call() is some(step) { draw_next_call(pen, layout, step) }

  finish = layout.on_line(F64(outlook.ending.step))
  pen.line([layout.on_line(0), Point(pen.size.x, here.y)], "#5b6790", width: 2.0, is_dotted: true)
  pen.line([here, finish], colors.path, width: 2.5)
  for miss in outlook.ending.near_misses { draw_near_miss(pen, layout, miss, game.step) }

  hit = if outlook.ending.phase == :cornered { some(outlook.ending.step) } else { none }
  draw_rings(pen, layout, outlook.rings, hit)
  if layout.is_roomy() {
    draw_miss_labels(pen, layout, outlook.ending.near_misses, game.step, hit)
  }

  if hit is not none { draw_hit(pen, finish) }
  draw_logo(pen, here, Point(2.2, 2.2), logo_color(game.shape))

  // On a phone the shape would cover this, in the meeting's last steps.
  if outlook.too_late is some(step) { draw_late_corner(pen, layout, step) }
}

fn draw_tiles(pen: Pen, layout: Layout, game: Game) {
  steps = (layout.size.x / layout.step_width).to_int_clamped(0, 2 * game.length()) - game.step
  tiles = tiles_along(game.shape, max(steps, 0), reach)
  pen.box(Point(0, 0), pen.size, "#182040")
  for tile in tiles {
    if tile.is_mirrored {
      pen.polygon(tile.corners.map(corner => layout.place(corner, game.step)), "#222c55")
    }
  }

  for tile in tiles {
    pen.disc(layout.place(tile.corners[0], game.step), 1.8 * layout.mark_scale(), "#7583b8")
  }
}

fn draw_deadline(pen: Pen, layout: Layout, game: Game) {
  top = Point(layout.on_line(F64(game.length())).x, 0)
  pen.box(top, pen.size, "{colors.night}b0")
  pen.line([top, top + Point(0, pen.size.y)], colors.text, width: 2.0)
  words = if game.is_end_final() { "MEETING ENDS" } else { "DUE TO END" }
  pen.label(words, top + Point(-8, 13), 11, colors.text, align: :right)
}

// On a small map the deadline's words reach past the call, so the line bends to a label of its own.
fn draw_next_call(pen: Pen, layout: Layout, step: Int) {
  x = layout.on_line(F64(step)).x
  label_end = min(x, pen.size.x * end_share - 94.0)
  pen.label("NEXT CALL", Point(label_end, 13), 11, colors.call, align: :right)
  pen.line(
    [Point(label_end - 62.0, 22), Point(x, 22), Point(x, pen.size.y - ruler_height)],
    colors.call,
    width: 2.0,
  )
}

table band_color(stars: Stars) -> Str {
  3    => "#5c4a1c"
  2    => "#37322a"
  else => "#1c2033"
}

fn draw_ruler(pen: Pen, layout: Layout, length: Int) {
  top = pen.size.y - ruler_height
  var right = layout.on_line(F64(length)).x - 1.0
  for stars in reverse 1..=3 {
    left = layout.on_line(F64(first_step_for(stars, length))).x
    pen.box(Point(left, top), Point(right - left, ruler_height), band_color(stars))
    pen.faded(
      0.045 * F64(stars - 1),
      () => pen.box(Point(left, 0), Point(right - left, top), colors.corner),
    )
    pen.label(
      "★".repeat(stars),
      Point((left + right) / 2.0, top + 12.0),
      min(14.0, pen.size.x / 34.0),
      colors.corner,
    )
    right = left
  }
}

fn dot_radius(layout: Layout, miss: NearMiss) -> F64 {
  (3.0 + F64(miss.watchers_drawn())) * layout.mark_scale()
}

fn opacity_of(miss: NearMiss, now: Int) -> F64 {
  if miss.step <= now { 0.5 } else { 1.0 }
}

fn draw_near_miss(pen: Pen, layout: Layout, miss: NearMiss, now: Int) {
  at = layout.on_line(F64(miss.step))
  pen.faded(opacity_of(miss, now), () => pen.disc(at, dot_radius(layout, miss), colors.near_miss))
}

// A label goes under the line if the one before it is over the line and close. Two rows are enough,
// since the shape misses at most once for each bounce off the top or the bottom.
fn draw_miss_labels(pen: Pen, layout: Layout, misses: [NearMiss], now: Int, hit: Int?) {
  var over = List<NearMiss>(), under = List<NearMiss>()
  for i, miss in misses {
    is_crowded = over.last() is some(last)
      and last == misses[i - 1]
      and F64(miss.step - last.step) * layout.step_width < crowded_gap
    if is_crowded { under.push(miss) } else { over.push(miss) }
  }

  // The rows stop short of the gold diamond's tips.
  end = if hit is some(step) { layout.on_line(F64(step)).x - 4.0 } else { pen.size.x }
  for (row, side) in [(over, -1.0), (under, 1.0)] {
    wanted = row.map(miss => layout.slot_on(miss.step, miss_label_width))
    for i, slot in spread(wanted, whole_pixels(end)) {
      draw_miss_label(pen, layout, row[i], now, slot, side)
    }
  }
}

// `side` is -1 over the line, and 1 under it. The backing hides the lines that cross the row.
fn draw_miss_label(pen: Pen, layout: Layout, miss: NearMiss, now: Int, slot: Slot, side: F64) {
  claim before Pen.label(_, text) { text == "+{5 - miss.gap}" }

  dot = layout.on_line(F64(miss.step))
  at = Point(F64(slot.left) + F64(slot.width) / 2.0, dot.y + side * miss_labels_off_line)
  size = Point(F64(slot.width - 2), 10)
  pen.box(at - size / 2.0, size, colors.night, radius: 3.0)
  pen.faded(opacity_of(miss, now), () => {
    stem = [dot + Point(0, side * dot_radius(layout, miss)), at - Point(0, side * size.y / 2.0)]
    pen.line(stem, colors.near_miss)
    pen.label("+{miss.watchers_drawn()}", at + Point(0, 1), 11, colors.near_miss, max_width: size.x)
  })
}

// `hit` is the step of the gold diamond, which is drawn over the rings.
fn draw_rings(pen: Pen, layout: Layout, rings: [Ring], hit: Int?) {
  wanted = rings.map(ring => layout.slot_on(ring.step, pixels_per_width * ring.widths.size))
  for i, slot in spread(wanted, whole_pixels(pen.size.x)) {
    at = layout.on_line(F64(rings[i].step))
    label_top = Point(F64(slot.left) + F64(slot.width) / 2.0, at.y + labels_below_line)

    // The diamond would cover a ring of the usual size on its own step, so that one goes round it.
    radius = if rings[i].step == hit { 20.0 } else { 11.0 }
    pen.ring(at, radius, colors.text, width: 2.0)
    pen.line([at + Point(0, radius + 1.0), label_top], colors.text, width: 1.5)
    draw_ring_label(pen, rings[i].label(), label_top, F64(slot.width - 2))
  }
}

// The backing hides the lines that cross the row, and a wide font is squeezed to stay on it.
fn draw_ring_label(pen: Pen, text: Str, top: Point, width: F64) {
  (corner, size) = (top - Point(width / 2.0, 0), Point(width, label_height))
  pen.box(corner, size, colors.muted, radius: 4.0)
  pen.box(corner + Point(1, 1), size - Point(2, 2), colors.night, radius: 3.0)
  pen.label(text, top + Point(0, label_height / 2.0 + 0.5), 11, colors.text, max_width: width - 4.0)
}

fn draw_hit(pen: Pen, at: Point) {
  pen.glow(at, 70, colors.corner)
  draw_diamond(pen, at, 1.0, colors.corner)
}

fn draw_late_corner(pen: Pen, layout: Layout, step: Int) {
  scale = layout.mark_scale()
  var at = layout.on_line(F64(step))
  if at.x > pen.size.x {
    // The diamond and its arrow both fit after the deadline, where they can't seem to be in time.
    edge = Point(pen.size.x, at.y)
    arrow = [Point(-9, -7), Point(-2, 0), Point(-9, 7)].map(tip => edge + tip * scale)
    pen.line(arrow, colors.too_late, width: 2.0)
    at = edge - Point(23.0 * scale, 0)
  }

  draw_diamond(pen, at, 0.75 * scale, colors.too_late)
}

fn draw_diamond(pen: Pen, at: Point, scale: F64, color: Str) {
  tips = [Point(0, -18), Point(14, 0), Point(0, 18), Point(-14, 0)]
  pen.polygon(tips.map(tip => at + tip * scale), color)
}
