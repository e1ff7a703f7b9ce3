test "the interpreter's minimum is the signer and the room for their hands" {
  // At 240 px a centimeter is 3 px, and the space is 44 + 2 × 28 by 80 + 10 cm.
  expect Needs {}.least(:interpreter) == Extent { width: 300, height: 270 }
  expect Needs { side_room: 40, head_room: 0 }.least(:partner) == Extent { width: 372, height: 240 }
}

test "the captions' minimum follows their text" {
  needs = Needs { text_size: 20, lines: 3, line_length: 40 }
  expect needs.least(:captions) == Extent { width: 40 * 12 + 20, height: 3 * 26 + 20 }
}

test "slides are 16 by 9, and faces 4 by 3" {
  expect Needs {}.least(:slides) == Extent { width: 480, height: 270 }
  expect Needs {}.least(:speaker) == Extent { width: 200, height: 150 }
  expect Needs {}.least(:gallery) == Extent { width: 120, height: 90 }
}

test "saved needs that are out of range aren't read" {
  expect json.try_decode<Needs>(`{"lines": 3}`) == Needs { lines: 3 }
  expect json.try_decode<Needs>(`{"lines": 0}`) is none
  expect json.try_decode<Needs>(`{"quiet_margin": 40}`) == Needs { quiet_margin: 40 }
  expect json.try_decode<Needs>(`{"quiet_margin": 42}`) is none
  expect json.try_decode<Needs>(`{"quiet_margin": -2}`) is none
  expect json.try_decode<Needs>(`{"priorities": ["slides", "slides", "gallery"]}`) is none
}
