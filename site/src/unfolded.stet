// The window unfolded. Instead of bouncing, the shape goes straight on through each wall, into a
// mirror image of the window. The images tile the plane, and each crossing of two walls is a
// corner.
import ./bounce { Axis, Bounce }
import ./orbit { after, walls_come_when_due }

// The steps until the straight line crosses a wall. Wall 0 is the one ahead, and -1 is behind.
pub fn steps_to(axis: Axis, wall: Int) -> Int { axis.steps_to_wall() + wall * axis.span }

// A corner on the map, given by the steps until the line crosses each of its two walls.
pub data Corner { across: Int, down: Int }

pub fn corner_at(shape: Bounce, column: Int, row: Int) -> Corner {
  // A corner that the map puts on the line ahead is one that the shape really strikes.
  claim if column >= 0 and row >= 0 and result.off_line() == 0 {
    after(shape, result.across).is_in_corner()
  }

  corner = Corner { across: steps_to(shape.across, column), down: steps_to(shape.down, row) }
  prove if column >= 0 and row >= 0 and corner.off_line() == 0 {
    after(shape, corner.across).is_in_corner()
  } by {
    // A wall is due on both axes.
    walls_come_when_due(shape.down, corner.down)
    walls_come_when_due(shape.across, corner.across)
  }

  corner
}

pub fn Corner.off_line(self) -> Int { @across - @down }
pub fn Corner.along_line(self) -> F64 { F64(@across + @down) / 2.0 }

// One image of the window, with its corners in order round it.
pub data Tile { corners: List<Corner>, is_mirrored: Bool }

fn tile_at(shape: Bounce, column: Int, row: Int) -> Tile {
  // A heading turns each time that the count of walls moves on, so a tile keeps its shade.
  flips = column + row + Int(shape.across.heading) + Int(shape.down.heading)
  Tile {
    corners: [(0, 0), (0, 1), (1, 1), (1, 0)].map(
      ((left, up)) => corner_at(shape, column - left, row - up)
    ),
    is_mirrored: flips.floor_mod(2) == 1,
  }
}

// The tiles that cover the next `steps` of the line, out to `reach` on each side of it.
pub fn tiles_along(shape: Bounce, steps: Int, reach: Int) -> List<Tile> {
  var tiles = List<Tile>()
  for column in walls_between(shape.across, -reach, steps + reach) {
    (entry, exit) = (steps_to(shape.across, column - 1), steps_to(shape.across, column))
    for row in walls_between(shape.down, entry - reach, exit + reach) {
      tiles.push(tile_at(shape, column, row))
    }
  }

  tiles
}

// The walls that the line crosses between two times, and the one after those.
fn walls_between(axis: Axis, from: Int, to: Int) -> List<Int> {
  first = (from - axis.steps_to_wall()).ceil_div(axis.span)
  last = (to - axis.steps_to_wall()).ceil_div(axis.span)
  List.filled_by(last - first + 1, i => first + i)
}
