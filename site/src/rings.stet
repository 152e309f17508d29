// The map's white rings, which mark the corners of the next few widths.
import ./game { Game }
import ./outlook { corner_at_width }

const widths_ahead = 3

// `widths` are those whose corners come on `step`, widest first.
pub data Ring { step: Int, widths: List<Int> }

pub fn Ring.label(self) -> Text { @widths.map(width => "{width}").join(", ") }

// The rings from left to right.
pub fn rings_for(game: Game) -> List<Ring> {
  var rings = List<Ring>()
  for narrower in 1..=widths_ahead {
    width = game.shape.window_width() - narrower
    if corner_at_width(game, width) is some(step) { add_corner(edit rings, step, width) }
  }

  rings
}

fn add_corner(edit rings: List<Ring>, step: Int, width: Int) {
  place = rings.find_where(ring => ring.step >= step) else rings.size
  if place < rings.size and rings[place].step == step {
    rings[place].widths.push(width)
  } else {
    rings.insert(place, Ring { step, widths: [width] })
  }
}
