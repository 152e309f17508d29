// The few kinds of mark that the pictures are made of, on a canvas that stays sharp at any size.
import browser
import math { tau }

pub data Point { x: F64, y: F64 }
pub Point is vector

pub fn Point.new(x: F64, y: F64) -> Point { Point { x, y } }

// `size` is the canvas's, in CSS pixels.
pub data Pen { context: CanvasRenderingContext2D, size: Point }

// Clears the canvas and calls `paint` on every frame.
pub fn keep_painting(canvas: HTMLCanvasElement, paint: fn(Pen)) {
  context = canvas.get_context("2d") else return
  loop {
    size = Point(F64(canvas.client_width), F64(canvas.client_height))
    ratio = window.device_pixel_ratio
    (width, height) = (whole_pixels(size.x * ratio), whole_pixels(size.y * ratio))
    if canvas.width != width { canvas.width = width }
    if canvas.height != height { canvas.height = height }
    if width > 0 and height > 0 {
      context.set_transform(ratio, 0, 0, ratio, 0, 0)
      context.clear_rect(0, 0, size.x, size.y)
      context.line_cap = :round
      context.line_join = :round
      context.text_baseline = :middle
      paint(Pen { context, size })
    }

    _ = await Window.next_frame()
  }
}

pub fn whole_pixels(length: F64) -> Int { length.round().to_int_clamped(0, 8192) }

// Draws with the origin moved and the axes scaled. A negative scale mirrors.
pub fn Pen.placed(self, origin: Point, scale: Point, draw: fn()) {
  @context.save()
  @context.translate(origin.x, origin.y)
  @context.scale(scale.x, scale.y)
  draw()
  @context.restore()
}

pub fn Pen.faded(self, opacity: F64, draw: fn()) {
  @context.save()
  @context.global_alpha = opacity.clamp(0.0, 1.0)
  draw()
  @context.restore()
}

pub fn Pen.clipped(self, corner: Point, size: Point, draw: fn()) {
  @context.save()
  @context.begin_path()
  @context.rect(corner.x, corner.y, size.x, size.y)
  @context.clip()
  draw()
  @context.restore()
}

pub fn Pen.box(self, corner: Point, size: Point, color: Str, radius: F64 = 0.0) {
  @context.begin_path()
  @context.round_rect(corner.x, corner.y, size.x, size.y, radius)
  @fill(color)
}

pub fn Pen.oval(self, center: Point, radii: Point, color: Str) {
  @context.begin_path()
  @context.ellipse(center.x, center.y, radii.x, radii.y, 0, 0, tau)
  @fill(color)
}

pub fn Pen.disc(self, center: Point, radius: F64, color: Str) {
  @oval(center, Point(radius, radius), color)
}

// `from` and `to` are turns, clockwise from twelve o'clock.
pub fn Pen.wedge(self, center: Point, radius: F64, from: F64, to: F64, color: Str) {
  @context.begin_path()
  @context.move_to(center.x, center.y)
  @context.arc(center.x, center.y, radius, (from - 0.25) * tau, (to - 0.25) * tau)
  @fill(color)
}

pub fn Pen.ring(self, center: Point, radius: F64, color: Str, width: F64 = 1.0) {
  @context.begin_path()
  @context.arc(center.x, center.y, radius, 0, tau)
  @stroke(color, width)
}

// `color` has to be written as #rrggbb, since an opacity is added to it.
pub fn Pen.glow(self, center: Point, radius: F64, color: Str) {
  light = @context.create_radial_gradient(center.x, center.y, 0, center.x, center.y, radius)
  light.add_color_stop(0, "{color}55")
  light.add_color_stop(1, "{color}00")
  @context.fill_style = light
  @context.fill_rect(center.x - radius, center.y - radius, 2.0 * radius, 2.0 * radius)
}

pub fn Pen.line(self, points: [Point], color: Str, width: F64 = 1.0, is_dotted: Bool = false) {
  @trace(points)
  @context.save()
  if is_dotted { @context.set_line_dash([0.1, width * 2.5]) }
  @stroke(color, width)
  @context.restore()
}

pub fn Pen.polygon(self, points: [Point], color: Str) {
  @trace(points)
  @fill(color)
}

pub fn Pen.label(
  self,
  text: Str,
  at: Point,
  size: F64,
  color: Str,
  align: CanvasTextAlign = :center,
  max_width: F64? = none,
) {
  @context.font = "700 {size}px ui-rounded, 'Segoe UI', Helvetica, Arial, sans-serif"
  @context.text_align = align
  @context.fill_style = color
  @context.fill_text(text, at.x, at.y, max_width: max_width)
}

fn Pen.trace(self, points: [Point]) {
  @context.begin_path()
  for point in points { @context.line_to(point.x, point.y) }
}

fn Pen.fill(self, color: Str) {
  @context.fill_style = color
  @context.fill()
}

fn Pen.stroke(self, color: Str, width: F64) {
  @context.stroke_style = color
  @context.line_width = width
  @context.stroke()
}
