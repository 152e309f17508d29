// Confetti that bursts out of the struck corner. A piece's place is worked out from the time alone.
import random
import ./colors
import ./frame { Frame }
import ./pen { Pen, Point }
import ./screen { shape_center }

const pieces = 140
const lifetime_seconds = 6.0
const papers: List<Text> = [colors.corner, colors.near_miss, colors.path, colors.text]

pub fn draw_confetti(pen: Pen, frame: Frame) {
  age = frame.celebration else return
  if age > lifetime_seconds { return }

  // The air slows the burst, and then the pieces drift down.
  flight = 1.0 - (-2.5 * age).exp()
  (source, away) = (shape_center(frame), frame.direction())
  var rng = random.new(frame.game.step)
  for piece in 0..pieces {
    throw = Point(away.x * (rng.float() * 900.0 - 220.0), away.y * (rng.float() * 380.0 - 70.0))
    flutter = (age * 6.0 + F64(piece)).sin()
    at = source + throw * flight + Point(8.0 * flutter, (14.0 + 22.0 * rng.float()) * age * age)
    pen.faded(lifetime_seconds - age, () => {
      pen.line([at, at + Point(7.0 * flutter, 6)], papers[piece % papers.size], width: 5.0)
    })
  }
}
