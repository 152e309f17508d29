// One person, from the chest up. The head is drawn round the origin, with a radius of about 25.
import ./colors
import ./pen { Pen, Point }

pub type Mood = dozing | droning | watching | gasping | cheering | glum

const skins: List<Text> = ["#e8b48c", "#a9714b", "#f5d0b0", "#7d4f33", "#cf9668"]

const hairs: List<Text> = [
  "#5b3a24", "#17131a", "#d9a441", "#2b2024", "#b8bcc9", "#a8442a", "#3a2a20",
]

const shirts: List<Text> = ["#2fae9c", "#d9694f", "#6c7fe0", "#d9ac45", "#b466c4", "#5da35f"]
const ink = "#1c1420"

// `who` picks a face and clothes, and `gaze` is the way to what they'd like to be looking at.
pub data Person { who: Size, mood: Mood, gaze: Point }

pub fn draw_person(pen: Pen, person: Person, at: Point, scale: F64) {
  who = person.who
  (skin, shirt) = (skins[who % skins.size], shirts[who % shirts.size])
  pen.placed(at, Point(scale, scale), () => {
    if person.mood == :cheering { draw_raised_arms(pen, shirt, skin) }
    pen.box(Point(-33, 25), Point(66, 110), lit(shirt, person.mood), radius: 24.0)
    pen.placed(Point(0, if person.mood == :dozing { 9 } else { 0 }), Point(1, 1), () => {
      draw_head(pen, who % 4, lit(skin, person.mood), lit(hairs[who % hairs.size], person.mood))
      for side in [-1.0, 1.0] { draw_eye(pen, person, Point(10.0 * side, 0)) }
      draw_mouth(pen, person.mood)
    })
  })
}

// Those who aren't watching sit in the shadows, so that the watchers can be counted at a glance.
fn lit(color: Str, mood: Mood) -> Text {
  if mood == :dozing { "color-mix(in srgb, {color} 32%, #1b2238)" } else { color }
}

fn draw_raised_arms(pen: Pen, shirt: Str, skin: Str) {
  for side in [-1.0, 1.0] {
    hand = Point(39.0 * side, -26)
    pen.line([Point(25.0 * side, 44), Point(39.0 * side, 10), hand], shirt, width: 13.0)
    pen.disc(hand, 8, skin)
  }
}

fn draw_head(pen: Pen, hairstyle: Int, skin: Str, hair: Str) {
  match hairstyle {
    1 => pen.disc(Point(0, -9), 31, hair)
    2 => pen.box(Point(-29, -31), Point(58, 66), hair, radius: 24.0)
    3 => pen.disc(Point(0, -34), 11, hair)
    else => pen.oval(Point(7, -28), Point(15, 8), hair)
  }

  pen.disc(Point(0, -5), 26, hair)
  pen.oval(Point(0, 4), Point(23.5, 25), skin)
  pen.oval(Point(-5, -20), Point(18, 7), hair)
}

fn draw_eye(pen: Pen, person: Person, at: Point) {
  match person.mood {
    :dozing => pen.line([at + Point(-5, 2), at + Point(0, 4), at + Point(5, 2)], ink, width: 2.0)
    :cheering => pen.line([at + Point(-5, 2), at + Point(0, -3), at + Point(5, 2)], ink, width: 2.5)
    :droning | :glum => {
      pen.wedge(at, 6.5, 0.25, 0.75, "white")
      pen.wedge(at, 3.2, 0.25, 0.75, ink)
      pen.line([at - Point(6.5, 0), at + Point(6.5, 0)], ink, width: 1.5)
    }
    :watching | :gasping => {
      pen.disc(at, if person.mood == :gasping { 9 } else { 7.5 }, "white")
      pen.disc(at + person.gaze * (4.0 / person.gaze.x.hypot(person.gaze.y)), 3.4, ink)
    }
  }
}

fn draw_mouth(pen: Pen, mood: Mood) {
  match mood {
    :dozing | :watching => pen.line([Point(-4, 17), Point(4, 17)], ink, width: 2.0)
    :droning => pen.oval(Point(0, 17), Point(6, 3), ink)
    :gasping => pen.oval(Point(0, 18), Point(5, 6.5), ink)
    :glum => pen.line([Point(-6, 20), Point(-2, 17), Point(2, 17), Point(6, 20)], ink, width: 2.0)
    :cheering => {
      pen.wedge(Point(0, 10), 12, 0.25, 0.75, ink)
      pen.oval(Point(0, 18), Point(6, 3.5), colors.near_miss)
    }
  }
}
