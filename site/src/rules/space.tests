const screen = Extent { width: 100, height: 60 }
const least = Extent { width: 30, height: 20 }
const left_column = [Rect(0, 0, 40, 60)]

test "a block that's partly in the way moves aside, and is only trimmed to fit the gap" {
  expect nearest_free(Rect(20, 10, 60, 30), least, screen, left_column) == Rect(40, 10, 60, 30)
  expect nearest_free(Rect(0, 10, 50, 30), least, screen, left_column) == Rect(40, 10, 50, 30)
  expect nearest_free(Rect(20, 10, 80, 30), least, screen, left_column) == Rect(40, 10, 60, 30)
}

test "a block is never trimmed below its minimum" {
  // Losing a pixel would disturb it far less, but it has none to spare.
  expect nearest_free(Rect(0, 10, 30, 30), least, screen, [Rect(29, 0, 21, 60)])
    == Rect(50, 10, 30, 30)
}

test "a block that's wholly in the way moves, and keeps its size" {
  expect nearest_free(Rect(0, 10, 35, 30), least, screen, left_column) == Rect(40, 10, 35, 30)
}

test "a block would rather move than lose size, by up to three pixels for each that it keeps" {
  // Trimming would cost it `lost`. To keep its size it has to move by `distance`, to past the wall.
  lost = each(20, 25, 35)
  (distance, moves) = each((3 * lost - 1, true), (3 * lost + 1, false))
  (wish, trimmed, moved) =
    (Rect(0, 0, 40, 40), Rect(0, 0, 40 - lost, 40), Rect(distance, 0, 40, 40))
  wall = Rect(40 - lost, 0, distance - (40 - lost), 40)
  is_downward = each(false, true)
  [placed, strip, obstacle] = [if moves { moved } else { trimmed }, Rect(0, 0, 200, 40), wall].map(
    rect => if is_downward { Rect(rect.y, rect.x, rect.height, rect.width) } else { rect }
  ) else panic("there are three")
  expect nearest_free(wish, Extent { width: 5, height: 5 }, strip.extent(), [obstacle]) == placed
}

test "a block has no place if every gap is too small" {
  expect nearest_free(Rect(0, 0, 30, 20), least, screen, [Rect(29, 19, 42, 22)]) is none
}

type Step = Int where 1 <= it <= 8

test "a place is found whenever trying every position finds one" (
  blocks: List<(Step, Step, Step, Step)>,
  width: Step,
  height: Step,
) {
  small = Extent { width: 12, height: 12 }
  wanted = Extent { width, height }
  taken = blocks.map(((x, y, across, down)) => Rect(x - 1, y - 1, across, down))
  var has_room = false
  for x in 0..12 {
    for y in 0..12 {
      if is_free(wanted.at(x, y), small, taken) { has_room = true }
    }
  }

  expect (nearest_free(Rect(3, 3, 5, 5), wanted, small, taken) is not none) == has_room
}

// README.md's count along one axis: how far the span sticks out of the wish, and three for each
// pixel that it has lost.
fn cost(start: Int, length: Int, wish_start: Int, wish_length: Int) -> Int {
  max(wish_start - start, 0)
    + max(start + length - wish_start - wish_length, 0)
    + 3 * max(wish_length - length, 0)
}

test "trying every place and size finds none that's less disturbing" (
  blocks: List<(Step, Step, Step, Step)>,
  drawn: (Step, Step, Step, Step),
  width: Step,
  height: Step,
) {
  small = Extent { width: 10, height: 10 }
  taken =
    blocks[..min(blocks.size, 3)].map(((x, y, across, down)) => Rect(x - 1, y - 1, across, down))
  wish = Rect(drawn.0 - 1, drawn.1 - 1, drawn.2, drawn.3)
  placed = nearest_free(wish, Extent { width, height }, small, taken) else return
  expect placed.width <= max(wish.width, width) and placed.height <= max(wish.height, height)

  paid = cost(placed.x, placed.width, wish.x, wish.width)
    + cost(placed.y, placed.height, wish.y, wish.height)
  for x in 0..10 {
    for y in 0..10 {
      for across in width..=10 - x {
        for down in height..=10 - y {
          if is_free(Rect(x, y, across, down), small, taken) {
            expect paid <= cost(x, across, wish.x, wish.width) + cost(y, down, wish.y, wish.height)
          }
        }
      }
    }
  }
}
