// The map's pink dots for the near misses, and their labels.
import ../label_row { Slot, spread }
import ../near_miss { NearMiss }
import ./colors
import ./map_layout { Layout }
import ./pen { Pen, Point, whole_pixels }

// The labels have a row on each side of the line, between the rings and the map's other words.
const labels_off_line = 17.0
const label_width = 16

// Two dots that are fewer pixels apart than this don't both have their labels over the line.
const crowded_gap = 20.0

// `down` turns a distance from the line into a distance down the canvas.
table Side | down: F64 {
  over     | -1.0
  under    | 1.0
}

data Label { miss: NearMiss, side: Side, slot: Slot }

// A label goes under the line if the one before it is over the line and close. Two rows are enough,
// since the shape misses at most once for each bounce off the top or the bottom.
fn split_into_rows(layout: Layout, misses: [NearMiss]) -> (List<NearMiss>, List<NearMiss>) {
  var over = List<NearMiss>(), under = List<NearMiss>()
  for i, miss in misses {
    is_crowded = over.last() is some(last)
      and last == misses[i - 1]
      and F64(miss.step - last.step) * layout.step_width < crowded_gap
    if is_crowded { under.push(miss) } else { over.push(miss) }
  }

  (over, under)
}

// `hit` is the step of the gold diamond, and the rows stop short of its tips.
fn place_labels(layout: Layout, misses: [NearMiss], hit: Int?) -> List<Label> {
  end = if hit is some(step) { layout.on_line(F64(step)).x - 4.0 } else { layout.size.x }
  (over, under) = split_into_rows(layout, misses)
  var labels = List<Label>()
  for (row, side) in [(over, Side.over), (under, Side.under)] {
    wanted = row.map(miss => layout.slot_on(miss.step, label_width))
    for i, slot in spread(wanted, whole_pixels(end)) {
      labels.push(Label { miss: row[i], side, slot })
    }
  }

  labels
}

fn dot_radius(layout: Layout, miss: NearMiss) -> F64 {
  (3.0 + F64(miss.watchers_drawn())) * layout.mark_scale()
}

fn opacity_of(miss: NearMiss, now: Int) -> F64 {
  if miss.step <= now { 0.5 } else { 1.0 }
}

pub fn draw_near_miss(pen: Pen, layout: Layout, miss: NearMiss, now: Int) {
  at = layout.on_line(F64(miss.step))
  pen.faded(opacity_of(miss, now), () => pen.disc(at, dot_radius(layout, miss), colors.near_miss))
}

pub fn draw_miss_labels(pen: Pen, layout: Layout, misses: [NearMiss], now: Int, hit: Int?) {
  for label in place_labels(layout, misses, hit) { draw_miss_label(pen, layout, label, now) }
}

// The backing hides the lines that cross the row.
fn draw_miss_label(pen: Pen, layout: Layout, label: Label, now: Int) {
  claim before Pen.label(_, text) { text == "+{5 - label.miss.gap}" }

  (miss, slot, outward) = (label.miss, label.slot, Point(0, label.side.down))
  dot = layout.on_line(F64(miss.step))
  at = Point(F64(slot.left) + F64(slot.width) / 2.0, dot.y) + outward * labels_off_line
  size = Point(F64(slot.width - 2), 10)
  pen.box(at - size / 2.0, size, colors.night, radius: 3.0)
  pen.faded(opacity_of(miss, now), () => {
    stem = [dot + outward * dot_radius(layout, miss), at - outward * (size.y / 2.0)]
    pen.line(stem, colors.near_miss)
    pen.label("+{miss.watchers_drawn()}", at + Point(0, 1), 11, colors.near_miss, max_width: size.x)
  })
}
