// How the page tests read the canvases. None of this comes from the code that draws them.
import math { tau }
import test_tabs { BrowserTab, TestColor, css }

pub const gold = TestColor { r: 255, g: 209, b: 102, a: 255 }
pub const pink = TestColor { r: 255, g: 125, b: 156, a: 255 }
pub const teal = TestColor { r: 94, g: 234, b: 212, a: 255 }
pub const violet = TestColor { r: 196, g: 176, b: 255, a: 255 }
pub const gray = TestColor { r: 163, g: 167, b: 176, a: 255 }
pub const time_gone = TestColor { r: 223, g: 228, b: 245, a: 255 }
pub const time_left = TestColor { r: 159, g: 176, b: 227, a: 255 }

// The color at a step, some pixels above the map's line. `length` is the meeting's.
pub fn on_map(tab: BrowserTab, step: Int, length: Int = 720, above: F64 = 0.0) -> TestColor {
  box = tab.bounding_box(css("#map"))
  x = 20.0 + (box.width * 0.93 - 20.0) * F64(step) / F64(length)
  tab.color_at(css("#map"), x, (box.height - 24.0) / 2.0 - above)
}

// Whether the top of a white ring is over this step.
pub fn has_ring(tab: BrowserTab, step: Int, length: Int) -> Bool {
  color = on_map(tab, step, length, above: 11.0)
  min(color.r, color.b) > 150
}

// The color at a point of the room, which is 960 by 500 and is centered on its canvas.
pub fn in_room(tab: BrowserTab, x: F64, y: F64) -> TestColor {
  box = tab.bounding_box(css("#room"))
  scale = min(box.width / 960.0, box.height / 500.0)
  tab.color_at(
    css("#room"),
    box.width / 2.0 + (x - 480.0) * scale,
    box.height / 2.0 + (y - 250.0) * scale,
  )
}

// The stars of the band along the map's foot, by how red it is, or 0 where there's no band.
pub fn stars_under(tab: BrowserTab, step: Int, length: Int) -> Int {
  foot = tab.bounding_box(css("#map")).height / 2.0 + 10.0
  match on_map(tab, step, length, above: -foot).r {
    28 => 1
    55 => 2
    92 => 3
    else => 0
  }
}

pub fn on_clock(tab: BrowserTab, turn: F64) -> TestColor {
  in_room(tab, 100.0 + 28.0 * (turn * tau).sin(), 68.0 - 28.0 * (turn * tau).cos())
}
