test "a new speaker trades places with the old one" {
  expect after([:join(3), :speak(2)]).present == [2, 1, 0, 3]
}

test "someone who has left can't speak, and their number isn't used again" {
  expect after([:join(2), :leave(1), :speak(1), :join(1)]).present == [0, 2, 3]
}

test "the last person stays" {
  expect after([:join(1), :leave(0), :leave(1)]).present == [1]
}

test "a handover has three steps, and the signer changes in the middle one" {
  var meeting = Meeting(), seen = List<(Handover, Interpreter)>()
  for _ in 0..4 {
    meeting.apply(:advance_handover)
    seen.push((meeting.handover, meeting.signer))
  }

  expect seen == [(:arriving, :maya), (:leaving, :theo), (:solo, :theo), (:arriving, :theo)]
}
