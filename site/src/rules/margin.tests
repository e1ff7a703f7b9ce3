// With the usual needs, the interpreter's minimum is 300 × 270.
fn picture(width: Int, height: Int, quiet_margin: Int) -> Rect {
  picture_in(Rect(100, 200, width, height), Needs { quiet_margin })
}

test "the margin is whole on every side if the block has just enough room" {
  expect picture(324, 294, 12) == Rect(112, 212, 300, 270)
}

test "the margin narrows only in the direction that's short of room" {
  expect picture(450, 300, 40) == Rect(140, 215, 370, 270)
  expect picture(340, 420, 40) == Rect(120, 240, 300, 340)
}

test "an odd pixel stays with the picture, and a block at her minimum has no margin" {
  expect picture(323, 271, 12) == Rect(111, 200, 301, 271)
  expect picture(300, 270, 40) == Rect(100, 200, 300, 270)
}
