fn pulled(grip: Grip, dx: Int, dy: Int) -> Rect {
  grip.pull(
    Rect(103, 100, 200, 150),
    dx,
    dy,
    Extent { width: 125, height: 90 },
    Extent { width: 500, height: 400 },
  )
}

test "a moved block snaps to the grid and stays on the screen" {
  expect pulled(:body, 24, -13) == Rect(130, 90, 200, 150)
  expect pulled(:body, 900, -900) == Rect(300, 0, 200, 150)
  expect pulled(:body, 2, -2) == Rect(103, 100, 200, 150)
}

test "resizing leaves the opposite edges alone, even at a limit" {
  expect pulled(:top_left, 900, 900) == Rect(178, 160, 125, 90)
  expect pulled(:top_left, -900, -900) == Rect(0, 0, 303, 250)
  expect pulled(:bottom_right, 900, -900) == Rect(103, 100, 397, 90)
  expect pulled(:bottom, 50, 50) == Rect(103, 100, 200, 200)
}
