// The meeting room, which is drawn at one size and scaled to fit its canvas.
import ./audience { draw_corridor, draw_table }
import ./confetti { draw_confetti }
import ./frame { Frame }
import ./logo { logo_color }
import ./pen { Pen, Point }
import ./presenter { draw_clock, draw_presenter }
import ./screen { draw_screen, shape_center }

const room_size = Point(960, 500)

pub fn draw_room(pen: Pen, frame: Frame) {
  scale = min(pen.size.x / room_size.x, pen.size.y / room_size.y)
  pen.box(Point(0, 0), pen.size, "#1b2238")
  pen.placed((pen.size - room_size * scale) / 2.0, Point(scale, scale), () => {
    pen.faded(0.7, () => pen.glow(shape_center(frame), 520, logo_color(frame.game.shape)))
    draw_screen(pen, frame)
    draw_clock(pen, frame)
    draw_presenter(pen, frame)
    draw_corridor(pen, frame)
    draw_table(pen, frame)
    draw_confetti(pen, frame)
  })
}
