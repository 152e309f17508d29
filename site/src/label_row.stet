// Fits labels side by side in a row. Everything here is in whole pixels.

// The part of the row that a label takes.
pub data Slot { left: Int, width: Size }

spec fn are_apart(slots: [Slot]) -> Bool {
  every later in 0..slots.size {
    every earlier in 0..later {
      slots[earlier].left + slots[earlier].width <= slots[later].left
    }
  }
}

spec fn are_inside(slots: [Slot], row_width: Int) -> Bool {
  every slot in slots { 0 <= slot.left and slot.left + slot.width <= row_width }
}

// Keeps the slots in their order, and moves them only to clear each other or the row's ends.
pub fn spread(wanted: [Slot], row_width: Int) -> List<Slot> {
  claim result.size == wanted.size and every i, slot in result { slot.width == wanted[i].width }
  claim are_apart(result)
  claim if wanted.sum(slot => slot.width) <= row_width { are_inside(result, row_width) }
  claim if are_apart(wanted) and are_inside(wanted, row_width) { result == wanted }

  // Two slots are clear of each other just when the later has at least as much space to its left,
  // not counting what the slots themselves take.
  var spaces = List<Int>(), taken = 0
  for at, slot in wanted {
    invariant taken == wanted[..at].sum(earlier => earlier.width) and spaces.size == at
    invariant every i in 0..at {
      spaces[i] == wanted[i].left - wanted[..i].sum(earlier => earlier.width)
    }

    invariant if are_apart(wanted) {
      every later in 0..at {
        every earlier in 0..later { spaces[earlier] <= spaces[later] }
      }
    }

    invariant if are_apart(wanted) and are_inside(wanted, row_width) {
      every space in spaces { 0 <= space <= row_width - taken }
    }

    spaces.push(slot.left - taken)
    taken += slot.width
  }

  List.filled_by(wanted.size, i => {
    // Going halfway between the two extremes has slots that collide give way equally.
    pushed_right = spaces[..=i].max() else never
    pushed_left = spaces[i..].min() else never
    space = max(0, min((pushed_right + pushed_left) / 2, row_width - taken))
    Slot { ..wanted[i], left: wanted[i].left + space - spaces[i] }
  })
}
