// What happens to a shape that's left alone. Nothing here runs: it's the plain account, one step at
// a time, that the forecast is proved against.
import ./bounce { Axis, Bounce }

pub spec fn axis_after(axis: Axis, steps: Int) -> Axis {
  claim result.span == axis.span

  if steps <= 0 { axis } else { axis_after(axis, steps - 1).next() }
}

pub spec fn after(bounce: Bounce, steps: Int) -> Bounce {
  claim result.across == axis_after(bounce.across, steps)
  claim result.down == axis_after(bounce.down, steps)

  if steps <= 0 { bounce } else { after(bounce, steps - 1).next() }
}

// How many walls the shape hits on this axis in that many steps.
spec fn walls_hit(axis: Axis, steps: Int) -> Int {
  claim result >= 0

  if steps <= 0 { return 0 }
  walls_hit(axis, steps - 1) + (if axis_after(axis, steps).is_at_wall() { 1 } else { 0 })
}

proof fn each_wall_adds_a_span(axis: Axis, steps: Int) {
  require steps >= 0
  claim steps + axis_after(axis, steps).steps_to_wall()
    == axis.steps_to_wall() + walls_hit(axis, steps) * axis.span

  if steps > 0 { each_wall_adds_a_span(axis, steps - 1) }
}

// The shape reaches the wall ahead, and then another wall after each span.
pub spec fn is_wall_due(axis: Axis, steps: Int) -> Bool {
  (steps + axis.span - axis.steps_to_wall()) % axis.span == 0
}

pub proof fn walls_come_when_due(axis: Axis, steps: Int) {
  require steps >= 0
  claim axis_after(axis, steps).is_at_wall() == is_wall_due(axis, steps)

  each_wall_adds_a_span(axis, steps)
}
