fn lefts(wanted: [(Int, Int)], row_width: Int = 300) -> List<Int> {
  spread(wanted.map(((left, width)) => Slot { left, width }), row_width).map(slot => slot.left)
}

test "labels that have room stay where they're wanted" {
  expect lefts([]) == []
  expect lefts([(0, 24), (24, 48), (276, 24)]) == [0, 24, 276]
}

test "labels that collide give way equally, and leave a distant one alone" {
  expect lefts([(100, 24), (110, 24), (200, 24)]) == [93, 117, 200]
  expect lefts([(100, 24), (105, 24), (110, 24)]) == [81, 105, 129]
  expect lefts([(100, 48), (120, 24)]) == [86, 134]
}

test "labels stay inside the row at either end" {
  expect lefts([(-16, 72)]) == [0] and lefts([(240, 72)]) == [228]
  expect lefts([(0, 24), (5, 24), (10, 24)]) == [0, 24, 48]
  expect lefts([(260, 24), (265, 24), (270, 24)]) == [228, 252, 276]
}

test "a row that's too short for its labels still keeps them apart" {
  expect lefts([(10, 24), (10, 24), (10, 24)], row_width: 50) == [0, 24, 48]
}
