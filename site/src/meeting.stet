// The week's five meetings. Each is longer than the last, and its window's edge slides faster.
import ./bounce { Axis, Bounce, Span }

pub const steps_per_second = 24

// `booked` is its length in steps, and each overrun adds `extra` more. `pace` is the steps that the
// edge takes to slide by one.
pub table Meeting | day: Str | title: Str | booked: Int | extra: Int | most_overruns: Int
    | pace: Int | across: Span | down: Span {
  monday    | "Mon" | "Quick stand-up"  | 720  | 0   | 0 | 16 | 54 | 26
  tuesday   | "Tue" | "Budget review"   | 960  | 240 | 1 | 14 | 58 | 28
  wednesday | "Wed" | "Roadmap sync"    | 1080 | 360 | 1 | 12 | 69 | 33
  thursday  | "Thu" | "Safety training" | 1200 | 240 | 2 | 10 | 75 | 35
  friday    | "Fri" | "All hands"       | 1440 | 360 | 2 | 8  | 76 | 36
}

pub fn Meeting.following(self) -> Meeting? {
  claim (result is none) == (self == :friday)
  claim if result is some(next) {
    Int(next) == Int(self) + 1 and next.booked > @booked and next.pace < @pace
  }

  Meeting.all.get(Int(self) + 1)
}

// Where the shape is when the room opens. From here it can't reach a corner without help.
pub fn Meeting.opening(self) -> Bounce {
  Bounce {
    across: Axis { span: @across, position: 18, heading: :forward },
    down: Axis { span: @down, position: 11, heading: :forward },
  }
}

pub type Stars = Int where 0 <= it <= 3

// The first step on which a corner earns this many stars, in a meeting of this length.
pub fn first_step_for(stars: Stars, length: Int) -> Int {
  match stars {
    3 => length - length / 10
    2 => length - length / 4
    else => 0
  }
}

pub fn stars_for_corner(step: Int, length: Int) -> Stars {
  require length >= 0

  spec to_spare = length - step
  claim result >= 1
  claim (result >= 2) == (4 * to_spare <= length)
  claim (result == 3) == (10 * to_spare <= length)

  if step >= first_step_for(3, length) { return 3 }
  if step >= first_step_for(2, length) { 2 } else { 1 }
}

expect [1, 539, 540, 647, 648, 720].map(step => Int(stars_for_corner(step, 720)))
  == [1, 1, 2, 2, 3, 3]
