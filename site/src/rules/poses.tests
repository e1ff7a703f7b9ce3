test "the hands stay in the signing space" (tick: u16) {
  (side_room, head_room) = (each(10, 28, 45), each(0, 30))
  (left, right) = signing(F64(tick) / 100.0, Needs { side_room, head_room })
  for arm in [left, right] {
    expect arm.hand_x + hand_radius <= F64(22 + side_room)
    expect F64(-head_room) <= arm.hand_y - hand_radius and arm.hand_y + hand_radius <= 80.0
  }
}

test "the paused pose reaches the top and the side" {
  (left, right) = signing(0.0, Needs { side_room: 30, head_room: 20 })
  expect left.hand_y - hand_radius == -20.0 and right.hand_x + hand_radius == 52.0
}
