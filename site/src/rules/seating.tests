const least = Extent { width: 40, height: 30 }
const spotlight = Rect(0, 0, 200, 100)
const four_cells = Rect(0, 100, 100, 70)

test "a gallery that's exactly full has no counter" {
  seating = seat([7, 1, 2, 3, 4], spotlight, four_cells, least)
  expect seating.faces.map(face => face.rect) == [
    spotlight,
    Rect(0, 100, 50, 35),
    Rect(50, 100, 50, 35),
    Rect(0, 135, 50, 35),
    Rect(50, 135, 50, 35),
  ]
  expect seating.overflow.is_empty() and seating.counter is none
}

test "the person whose cell the counter takes is counted too" {
  seating = seat([7, 1, 2, 3, 4, 5], spotlight, four_cells, least)
  expect seating.overflow == [4, 5] and seating.counter == Rect(50, 135, 50, 35)
}

test "with no spotlight, a lone cell shows the speaker" {
  seating = seat([7, 1, 2], none, Rect(0, 0, 40, 30), least)
  expect seating.faces == [Face { person: 7, rect: Rect(0, 0, 40, 30) }]
  expect seating.overflow == [1, 2]
}

test "with no room at all, everyone is counted" {
  expect seat([7, 1, 2], none, none, least).overflow == [7, 1, 2]
}

test "no face is too small or on another, and nobody who'd fit is left out" (
  width: u8,
  height: u8,
  crowd: u8,
) {
  present: List<Person> = List.filled_by(crowd % 60, at => at)
  seating = seat(present, none, Rect(5, 5, width, height), least)
  for at, face in seating.faces {
    expect face.rect.extent().holds(least)
    expect seating.faces[..at].all(other => other.rect.is_apart_from(face.rect))
  }

  expect seating.overflow.is_empty() == (present.size <= Int(width / 40) * (height / 30))
}
