// Near misses, and the watchers that they draw.
import ./bounce { Bounce }

pub const widest_gap = 4

// How many steps the shape was short of the second wall when it hit the first.
pub type Gap = Int where 1 <= it <= widest_gap

// `step` is counted from the start of the meeting.
pub data NearMiss { step: Int, gap: Gap }

pub fn NearMiss.watchers_drawn(self) -> Int {
  claim 1 <= result <= 4

  widest_gap + 1 - @gap
}

// A pass by a corner hits two walls. It's judged at the first, so that it counts once.
pub fn gap_of(shape: Bounce) -> Gap? {
  claim if result is not none { shape.across.is_at_wall() != shape.down.is_at_wall() }

  match (shape.across.is_at_wall(), shape.down.is_at_wall()) {
    (true, false) => Gap.of(shape.down.steps_to_wall())
    (false, true) => Gap.of(shape.across.steps_to_wall())
    else => none
  }
}
