test "the guide gives her own figures, and her own order" {
  wanted = Needs {
    side_room: 38,
    head_room: 20,
    lines: 1,
    text_size: 30,
    priorities: [:gallery, :slides, :speaker],
  }

  written = write(Profile { name: " Ada ", needs: wanted })
  expect written.title == "Setting up a meeting for Ada"
  expect written.sections[0].points == [
    "The interpreter, never covered, at 360 × 300 px or more.",
    "Captions, never covered, with 1 line of 32 characters at 30 px or more.",
    "After those, other faces (at least 120 px wide), then slides (at least 480 px wide), then the speaker (at least 200 px wide).",
  ]
  expect written.sections[1].points[1].contains("38 cm beside each shoulder and 20 cm above")
}

test "each screen that she includes gets a verdict" {
  setups = write(Profile { needs: Needs { slides_width: 900 }, left_out: [:tablet] }).setups
  expect setups.map(it => "{it.heading}: {it.verdict.name}, {it.diagrams.size}") == [
    "Laptop, 1280 × 720: limited, 4",
    "Monitor, 1920 × 1080: works, 4",
    "Phone, 390 × 780: impossible, 0",
  ]
  expect setups[0].diagrams[1].remark == "No room for slides. Room for 7 faces."
}

test "a diagram is also given in words" {
  diagrams = write(Profile {}).setups[0].diagrams
  expect diagrams[3].description
    == "Interpreter: bottom left, 450 × 420. Captions: bottom right, 830 × 110. "
      + "Second interpreter: top left, 450 × 300. Slides: middle right, 830 × 500. "
      + "Gallery: top right, 830 × 110."
  expect diagrams.map(it => it.remark)
    == ["Room for 31 faces.", "Room for 7 faces.", "Room for 19 faces.", "Room for 6 faces."]
}

test "a screen with no room for the speaker's face only works with limits" {
  laptop = write(Profile { needs: Needs { face_width: 200 } }).setups[0]
  expect laptop.verdict == :limited and laptop.diagrams[3].remark == "No room for faces."
}

test "a screen on which the speaker is below her minimum only works with limits" {
  // In the laptop's gallery the speaker is 138 px wide. The usual minimum is 200.
  laptop = write(Profile { needs: Needs { speaker_width: each(500, 200) } }).setups[0]
  expect laptop.verdict == :limited
}
