// Fits labels side by side in a row. Everything here is in whole pixels.

// The part of the row that a label takes.
pub data Slot { left: Int, width: Int }

// Keeps the slots in their order, and moves them only to clear each other or the row's ends.
pub fn spread(wanted: [Slot], row_width: Int) -> List<Slot> {
  // Two slots are clear of each other just when the later has at least as much space to its left,
  // not counting what the slots themselves take.
  var spaces = List<Int>(), taken = 0
  for slot in wanted {
    spaces.push(slot.left - taken)
    taken += slot.width
  }

  List.filled_by(wanted.size, i => {
    // Going halfway between the two extremes has slots that collide give way equally.
    pushed_right = spaces[..=i].max() else never
    pushed_left = spaces[i..].min() else never
    space = max(0, min((pushed_right + pushed_left) / 2, row_width - taken))
    Slot { ..wanted[i], left: wanted[i].left + space - spaces[i] }
  })
}
