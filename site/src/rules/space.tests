const screen = Extent { width: 100, height: 60 }
const least = Extent { width: 30, height: 20 }
const left_column = [Rect(0, 0, 40, 60)]

test "a block that's partly in the way is trimmed" {
  expect nearest_free(Rect(20, 10, 60, 30), least, screen, left_column) == Rect(40, 10, 40, 30)
}

test "a block is never trimmed below its minimum" {
  expect nearest_free(Rect(0, 10, 50, 30), least, screen, left_column) == Rect(40, 10, 30, 30)
}

test "a block that's wholly in the way moves, and keeps its size" {
  expect nearest_free(Rect(0, 10, 35, 30), least, screen, left_column) == Rect(40, 10, 35, 30)
}

test "a block has no place if every gap is too small" {
  expect nearest_free(Rect(0, 0, 30, 20), least, screen, [Rect(29, 19, 42, 22)]) is none
}

type Step = Int where 1 <= it <= 8

test "a place is found whenever trying every position finds one" (
  blocks: List<(Step, Step, Step, Step)>,
  width: Step,
  height: Step,
) {
  small = Extent { width: 12, height: 12 }
  wanted = Extent { width, height }
  taken = blocks.map(((x, y, across, down)) => Rect(x - 1, y - 1, across, down))
  var has_room = false
  for x in 0..12 {
    for y in 0..12 {
      if is_free(wanted.at(x, y), small, taken) { has_room = true }
    }
  }

  expect (nearest_free(Rect(3, 3, 5, 5), wanted, small, taken) is not none) == has_room
}
