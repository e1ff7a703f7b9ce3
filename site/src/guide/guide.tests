import ../generated
import ../helpers { limits_in, limits_named }
import ../rules/blocks { Block }
import ../rules/geometry { Rect }
import ../rules/layout
import ../rules/needs { Priorities, Setting }
import ../rules/starters { Starter }

test "the guide gives her own figures, and her own order" {
  wanted = Needs {
    side_room: 38,
    head_room: 20,
    lines: 1,
    text_size: 30,
    priorities: [:gallery, :slides, :speaker],
  }

  written = write(Profile { name: " Ada ", needs: wanted })
  expect written.title == "Setting up a meeting for Ada"
  expect written.sections[0].points == [
    "The interpreter, never covered, at 360 × 300 px or more.",
    "Captions, never covered, with 1 line of 32 characters at 30 px or more.",
    "After those, other faces (at least 120 × 90 px), then slides (at least 480 × 270 px), then the speaker (at least 200 × 150 px).",
  ]
  expect written.sections[1].points[1].contains("38 cm beside each shoulder and 20 cm above")
}

// The first size that `words` give after `name`, as a host would read it.
fn size_after(name: Str, words: Str) -> Extent? {
  (before, after) = (try words.cut_text(name).1).cut_text(" px").0.cut_text(" × ")
  Extent { width: try (try before.cut_last(' ').1).to_int(), height: try (try after).to_int() }
}

test "each size that the guide asks for is enough for her, and a pixel less either way isn't" (
  sliders: List<(Setting, u8)>,
  priorities: Priorities,
) {
  var wanted = Needs { priorities }
  for (setting, amount) in sliders { wanted.set(setting, generated.scaled(setting, amount)) }

  words = what_she_needs(wanted).points.join(" ")
  roomy = Starter.left.arrange(Extent { width: 4000, height: 4000 }, wanted)
  for (block, name) in [
    (Block.interpreter, "The interpreter"),
    (Block.slides, "slides"),
    (Block.speaker, "the speaker"),
    (Block.gallery, "other faces"),
  ] {
    asked = size_after(name, words) else panic("a width and a height are needed for {name}")
    for (narrower, lower) in [(0, 0), (1, 0), (0, 1)] {
      given = Rect {
        ..roomy.drawn(block, true),
        width: asked.width - narrower,
        height: asked.height - lower,
      }

      var plan = copy roomy
      plan.draw(block, true, given)
      shown = layout.lay_out(plan, wanted, Situation.presentation.sample(0))
      expect (shown?.place_of(block) == given) == (narrower + lower == 0)
    }
  }
}

test "each screen that she includes gets a verdict" {
  setups = write(Profile { needs: Needs { slides_width: 900 }, left_out: [:tablet] }).setups
  expect setups.map(it => "{it.heading}: {it.verdict.name}, {it.diagrams.size}") == [
    "Laptop, 1280 × 720: limited, 4",
    "Monitor, 1920 × 1080: works, 4",
    "Phone, 390 × 780: impossible, 0",
  ]
  expect setups[0].diagrams[1].remark == "No room for slides. Room for 7 faces."
}

test "a diagram is also given in words" {
  diagrams = write(Profile {}).setups[0].diagrams
  expect diagrams[3].description
    == "Interpreter: bottom left, 450 × 420. Captions: bottom right, 830 × 110. "
      + "Second interpreter: top left, 450 × 300. Slides: middle right, 830 × 500. "
      + "Gallery: top right, 830 × 110."
  expect diagrams.map(it => it.remark)
    == ["Room for 31 faces.", "Room for 7 faces.", "Room for 19 faces.", "Room for 6 faces."]
}

test "a screen with no room for the speaker's face only works with limits" {
  laptop = write(Profile { needs: Needs { face_width: 200 } }).setups[0]
  expect laptop.verdict == :limited and laptop.diagrams[3].remark == "No room for faces."
}

test "a screen on which the speaker is below her minimum only works with limits" {
  // In the laptop's gallery the speaker is 138 px wide. The usual minimum is 200.
  laptop = write(Profile { needs: Needs { speaker_width: each(500, 200) } }).setups[0]
  expect laptop.verdict == :limited
}

// Each screen's limits, or else its verdict.
fn findings(wanted: Needs) -> List<Text> {
  write(Profile { needs: wanted }).setups
    .map(it => if it.verdict == :limited { limits_in(it.advice) } else { it.verdict.label })
}

const small_when_busiest = "The speaker is too small in Handover with slides."
const small_with_slides = "The speaker is too small in Presentation and in Handover with slides."
const no_slides = "The slides aren't shown in Presentation and in Handover with slides."

test "with the usual needs, only the monitor has no limits" {
  expect findings(Needs {})
    == [small_when_busiest, "Works for me", small_when_busiest, "Doesn't work for me"]
}

test "a lip-reader's guide says when the speaker is too small" {
  expect findings(Needs { speaker_width: 500 })[..3]
    == [small_with_slides, small_when_busiest, small_with_slides]
}

test "a gallery tile counts if it's large enough with the gallery full" {
  // The tile is 138 × 110.
  wanted = Needs { priorities: [:slides, :gallery, :speaker] }
  expect findings(Needs { ..wanted, speaker_width: 130 })[0] == "Works for me"
  expect findings(Needs { ..wanted, speaker_width: 140 })[0] == small_when_busiest
}

test "a tile that's wide enough is still too small if it's too low" {
  // Faces of 120 × 90 fit two abreast here, at 175 × 90. The speaker needs 130 × 98.
  var hers = Profile { needs: Needs { speaker_width: 130 } }
  hers.laptop.slides = Rect(450, 90, 830, 520)
  hers.laptop.sharing.gallery = Rect(450, 0, 350, 90)
  expect write(hers).setups[0].advice.ends_with("captions. {small_when_busiest}")
}

test "a gallery is judged when it's full, even if that takes thousands of people" {
  // The gallery leaves no room for the speaker's block, and has 50 × 38 faces of 80 × 60.
  var hers = Profile {
    needs: Needs { speaker_width: 120, face_width: 80, priorities: [:slides, :gallery, :speaker] },
  }

  hers.laptop = hers.laptop.resized(4000, 4000)
  hers.laptop.anchors.interpreter = Rect(0, 2280, 2000, 1720)
  hers.laptop.anchors.captions = Rect(2000, 2280, 2000, 1720)
  hers.laptop.slides = Rect(1406, 611, 2594, 1669)
  hers.laptop.talking.gallery = Rect(0, 0, 4000, 2280)
  expect write(hers).setups[0].advice.ends_with("captions. The speaker is too small in Discussion.")
}

test "the guide names each limit that a screen has, and no other" {
  expect findings(Needs { slides_width: 900 })[0] == no_slides
  expect findings(Needs { face_width: 200 })[0]
    == "The speaker isn't shown in Handover with slides."
  expect findings(Needs { line_length: 23 })[3]
    == "{no_slides} The speaker is too small in Handover and in Handover with slides."
}

test "the guide names just the limits that a crowded meeting runs into" (
  device: Device,
  starter: Starter,
  priorities: Priorities,
  widths: (u8, u8, u8),
) {
  // These captions are short enough for the phone.
  var hers = Profile { needs: Needs { line_length: 23, priorities } }
  hers.plan(device) = starter.arrange(hers.plan(device).screen(), hers.needs)
  for (setting, amount) in [
    (Setting.slides_width, widths.0),
    (Setting.speaker_width, widths.1),
    (Setting.face_width, widths.2),
  ] {
    hers.needs.set(setting, generated.scaled(setting, amount))
  }

  advice = setup(device, hers).advice
  for when in Situation.all {
    var crowd = when.sample(255)
    crowd.apply(:join(255))
    shown = layout.lay_out(hers.plan(device), hers.needs, crowd) else panic("this is possible")
    expect not shown.seating.overflow.is_empty()

    tile = shown.seating.faces.first()?.rect
    least = hers.needs.speaker_width
    is_small = tile is some(rect) and (rect.width < least or 4 * rect.height < 3 * least)
    var met = List<Text>()
    if when.is_sharing and shown.content.slides is none { met.push("The slides aren't shown") }
    if is_small { met.push("The speaker is too small") }
    if tile is none { met.push("The speaker isn't shown") }
    expect limits_named(advice, when) == met
  }
}

expect listed(["a"]) == "a" and listed(["a", "b"]) == "a and b"
expect listed(["a", "b", "c", "d"]) == "a, b, c and d"
