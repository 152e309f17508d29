// The watchers. They wake one by one along the table, and then gather at the corridor's window.
import ./colors
import ./frame { Frame }
import ./pen { Pen, Point }
import ./person { Mood, Person, draw_person }
import ./screen { shape_center }

// The table's seats in the order that they wake, starting with the player's.
const seats: List<Int> = [4, 7, 1, 5, 9, 2, 6, 0, 8, 3]
const table_top = 452.0

const glass_corner = Point(780, 40)
const glass_size = Point(164, 280)
const corridor_room = 24

fn mood_of_watchers(frame: Frame) -> Mood {
  match frame.game.phase {
    :cornered => :cheering
    :adjourned => :glum
    else => if frame.recent_miss() is none { :watching } else { :gasping }
  }
}

fn draw_watcher(pen: Pen, frame: Frame, who: Int, at: Point, scale: F64) {
  mood: Mood = if who < frame.game.watchers() { mood_of_watchers(frame) } else { :dozing }
  lift = match mood {
    :cheering => 16.0 * (frame.seconds * 7.0 + F64(who) * 2.0).sin().abs()
    :gasping => 6.0
    else => 1.5 * (frame.seconds * 1.3 + F64(who) * 2.0).sin()
  }

  draw_person(
    pen,
    Person { who, mood, gaze: shape_center(frame) - at },
    at - Point(0, lift * scale),
    scale,
  )
}

pub fn draw_table(pen: Pen, frame: Frame) {
  for who, seat in seats { draw_watcher(pen, frame, who, Point(seat_x(seat), 392), 1.0) }

  // The table runs on past the room's edges, to fill a canvas of any shape.
  pen.box(Point(-2000, table_top), Point(5000, 2000), "#46332f")
  pen.box(Point(-2000, table_top), Point(5000, 4), "#6b4f43")
  for who, seat in seats { draw_belongings(pen, who, Point(seat_x(seat), table_top)) }
}

fn seat_x(seat: Int) -> F64 { 66.0 + F64(seat) * 92.0 }

fn draw_belongings(pen: Pen, who: Int, at: Point) {
  if who == 0 {
    pen.box(at + Point(-25, 8), Point(50, 24), colors.text, radius: 3.0)
    pen.label("YOU", at + Point(0, 21), 14, colors.night)
  } else if who % 3 == 0 {
    pen.ring(at + Point(21, 15), 6, "#b9b3b4", width: 3.0)
    pen.box(at + Point(0, 4), Point(20, 23), "#b9b3b4", radius: 4.0)
  } else {
    pen.box(at + Point(-29, -10), Point(58, 38), "#69728f", radius: 4.0)
    pen.disc(at + Point(0, 9), 4, "#a9b2cf")
  }
}

pub fn draw_corridor(pen: Pen, frame: Frame) {
  // Ten fit at the table and 24 at the glass. The sign counts all the rest.
  spec unseen = frame.game.watchers() - 34
  claim Pen.label(text: if unseen > 0 { "AND {unseen} MORE" } else { "CORRIDOR" }) called

  crowd = max(frame.game.watchers() - seats.size, 0)
  pen.box(glass_corner - 5.0, glass_size + 10.0, "#0e1324", radius: 4.0)
  pen.box(glass_corner, glass_size, "#46567d")
  pen.clipped(glass_corner, glass_size, () => {
    draw_water_cooler(pen, glass_corner + Point(112, 190))
    for place in reverse 0..min(crowd, corridor_room) {
      row = place / 4
      at = Point(22.0 + F64(place % 4) * 37.0 + F64(row % 2) * 10.0, 246.0 - F64(row) * 43.0)
      draw_watcher(pen, frame, seats.size + place, glass_corner + at, 0.66)
    }

    pen.line(
      [glass_corner + Point(-20, 170), glass_corner + Point(150, -30)],
      "#ffffff10",
      width: 46.0,
    )
  })

  sign = if crowd > corridor_room { "AND {crowd - corridor_room} MORE" } else { "CORRIDOR" }
  pen.label(
    sign,
    glass_corner + Point(glass_size.x / 2.0, -17),
    12,
    if crowd > 0 { colors.near_miss } else { colors.quiet },
  )
}

fn draw_water_cooler(pen: Pen, at: Point) {
  pen.box(at + Point(-19, -50), Point(38, 52), "#6f9fd0", radius: 12.0)
  pen.box(at + Point(-23, 0), Point(46, 100), "#8f9bbd", radius: 4.0)
  pen.box(at + Point(-12, 16), Point(24, 24), "#5a688f", radius: 3.0)
}
