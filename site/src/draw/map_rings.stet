// The map's white rings, and their labels.
import ../label_row { spread }
import ../rings { Ring }
import ./colors
import ./map_layout { Layout }
import ./pen { Pen, Point, whole_pixels }

// The labels are in one row, which even the lowest map has room for over its ruler. A label gets
// this many pixels of it for each width that it lists.
const labels_below_line = 28.0
const label_height = 14.0
const pixels_per_width = 24

// `hit` is the step of the gold diamond, which is drawn over the rings.
pub fn draw_rings(pen: Pen, layout: Layout, rings: [Ring], hit: Int?) {
  wanted = rings.map(ring => layout.slot_on(ring.step, pixels_per_width * ring.widths.size))
  for i, slot in spread(wanted, whole_pixels(pen.size.x)) {
    at = layout.on_line(F64(rings[i].step))
    label_top = Point(F64(slot.left) + F64(slot.width) / 2.0, at.y + labels_below_line)

    // The diamond would cover a ring of the usual size on its own step, so that one goes round it.
    radius = if rings[i].step == hit { 20.0 } else { 11.0 }
    pen.ring(at, radius, colors.text, width: 2.0)
    pen.line([at + Point(0, radius + 1.0), label_top], colors.text, width: 1.5)
    draw_ring_label(pen, rings[i].label(), label_top, F64(slot.width - 2))
  }
}

// The backing hides the lines that cross the row, and a wide font is squeezed to stay on it.
fn draw_ring_label(pen: Pen, text: Str, top: Point, width: F64) {
  (corner, size) = (top - Point(width / 2.0, 0), Point(width, label_height))
  pen.box(corner, size, colors.quiet, radius: 4.0)
  pen.box(corner + Point(1, 1), size - Point(2, 2), colors.night, radius: 3.0)
  pen.label(text, top + Point(0, label_height / 2.0 + 0.5), 11, colors.text, max_width: width - 4.0)
}
