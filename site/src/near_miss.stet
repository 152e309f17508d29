// Near misses, and the watchers that they draw.
import ./bounce { Axis, Bounce }
import ./orbit { after, axis_after }

pub const widest_gap = 4

// How many steps the shape was short of the second wall when it hit the first.
pub type Gap = Int where 1 <= it <= widest_gap

// `step` is counted from the start of the meeting.
pub data NearMiss { step: Int, gap: Gap }

pub fn NearMiss.watchers_drawn(self) -> Int {
  claim 1 <= result <= 4
  claim (@gap, result) is (1, 4) | (2, 3) | (3, 2) | (4, 1)

  widest_gap + 1 - @gap
}

// A pass by a corner hits two walls. It's judged at the first, so that it counts once.
pub fn gap_of(shape: Bounce) -> Gap? {
  claim if result is not none { shape.across.is_at_wall() != shape.down.is_at_wall() }
  claim every steps in 1..=4 { (result == steps) == misses_by(shape, steps) }

  match (shape.across.is_at_wall(), shape.down.is_at_wall()) {
    (true, false) => Gap.of(shape.down.steps_to_wall())
    (false, true) => Gap.of(shape.across.steps_to_wall())
    else => none
  }
}

// The rest is the rule as README.md words it, for the claims to judge the code by. It watches the
// shape a step at a time, and uses nothing from above.

spec fn first_meets_wall_in(axis: Axis, steps: Int) -> Bool {
  axis_after(axis, steps).is_at_wall()
    and every sooner in 0..steps { not axis_after(axis, sooner).is_at_wall() }
}

// The shape is on one wall, with the other this many steps ahead.
pub spec fn misses_by(shape: Bounce, steps: Int) -> Bool {
  (shape.across.is_at_wall() and first_meets_wall_in(shape.down, steps))
    or (shape.down.is_at_wall() and first_meets_wall_in(shape.across, steps))
}

pub spec fn watchers_earned(shape: Bounce) -> Int {
  if misses_by(shape, 1) { return 4 }
  if misses_by(shape, 2) { return 3 }
  if misses_by(shape, 3) { return 2 }
  if misses_by(shape, 4) { 1 } else { 0 }
}

pub spec fn watchers_along(shape: Bounce, steps: Int) -> Int {
  if steps <= 0 {
    0
  } else {
    watchers_along(shape, steps - 1) + watchers_earned(after(shape, steps))
  }
}
