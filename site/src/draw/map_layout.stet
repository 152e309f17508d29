// Where things go on the unfolded map. Lengths are in pixels.
import ../label_row { Slot }
import ../unfolded { Corner }
import ./pen { Point, whole_pixels }

const left_margin = 20.0
pub const ruler_height = 24.0

// The meeting ends this far across the map, and the rest shows a little of what comes too late.
pub const end_share = 0.93

// How many steps off the line the map reaches, on each side.
pub const reach = 100

pub data Layout { size: Point, line_y: F64, step_width: F64 }

pub fn Layout.new(size: Point, length: Int) -> Layout {
  step_width = (size.x * end_share - left_margin) / F64(length)
  Layout { size, line_y: (size.y - ruler_height) / 2.0, step_width }
}

// A small map has smaller marks, and no room to label them all.
pub fn Layout.is_roomy(self) -> Bool { @size.x > 560.0 }

pub fn Layout.mark_scale(self) -> F64 {
  if @is_roomy() { 1.0 } else { 0.6 }
}

pub fn Layout.on_line(self, step: F64) -> Point { Point(left_margin + step * @step_width, @line_y) }

// Where a label would be, if it were centered on this step.
pub fn Layout.slot_on(self, step: Int, width: Size) -> Slot {
  Slot { left: whole_pixels(@on_line(F64(step)).x) - width / 2, width }
}

pub fn Layout.place(self, corner: Corner, now: Int) -> Point {
  @on_line(F64(now) + corner.along_line()) - Point(0, F64(corner.off_line()) * @line_y / F64(reach))
}
