// The map's white rings, which mark the corners of the next few widths.
import ./game { Game }
import ./outlook { corner_at_width }

const widths_ahead = 3

// `widths` are those whose corners come on `step`, widest first.
pub data Ring { step: Int, widths: List<Int> }

pub fn Ring.label(self) -> Text { @widths.map(width => "{width}").join(", ") }

// Some ring on this step lists this width.
pub spec fn marks(rings: [Ring], width: Int, step: Int) -> Bool {
  any ring in rings { ring.step == step and ring.widths.has(width) }
}

// The rings go from left to right, no two are on one step, and each lists some widths, widest
// first.
spec fn are_in_order(rings: [Ring]) -> Bool {
  (every later in 0..rings.size {
    every earlier in 0..later { rings[earlier].step < rings[later].step }
  })
    and every ring in rings {
      not ring.widths.is_empty()
        and every i in 1..ring.widths.size { ring.widths[i - 1] > ring.widths[i] }
    }
}

pub fn rings_for(game: Game) -> List<Ring> {
  spec current = game.shape.window_width()
  claim every width: Int {
    every step: Int {
      marks(result, width, step)
        == (current - 3 <= width < current and corner_at_width(game, width) == step)
    }
  }

  claim are_in_order(result)
  claim terminates
  claim never panics

  var rings = List<Ring>()
  for narrower in 1..=widths_ahead {
    width = game.shape.window_width() - narrower
    if corner_at_width(game, width) is some(step) { add_corner(edit rings, step, width) }
  }

  rings
}

fn add_corner(edit rings: List<Ring>, step: Int, width: Int) {
  proved require are_in_order(rings)
  proved require every ring in rings {
    every wider in ring.widths { wider > width }
  }

  claim are_in_order(rings)
  claim every other: Int {
    every at: Int {
      marks(rings, other, at) == (marks(old rings, other, at) or (other, at) == (width, step))
    }
  }

  place = rings.find_where(ring => ring.step >= step) else rings.size
  if place < rings.size and rings[place].step == step {
    rings[place].widths.push(width)
  } else {
    rings.insert(place, Ring { step, widths: [width] })
  }
}
