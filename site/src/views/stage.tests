// These measure the stage in Chromium. A page test sees every transition as finished, so tiles
// that are still sliding are left to test/stage.mjs.
import json
import test_tabs { BoundingBox, BrowserTab, css, open_tab, wait }
import ../rules/anchors { Anchors }
import ../rules/layout
import ../rules/profile { Device, Profile }
import ../rules/script { Script }
import ../rules/starters { Starter }

with test_tabs

// The browser rounds each edge to a 64th of a pixel.
const rounding = 0.05

fn rehearse(tab: BrowserTab, hers: Profile, device: Device) {
  tab.store(:unsent, "sightline", json.encode(hers))
  for button in ["Rehearse", device.label] { tab.click(button) }
}

// Whether the matches are drawn at just these places in the meeting's window, and in this order.
fn is_drawn_at(tab: BrowserTab, selector: Str, places: [Rect], screen: Extent) -> Bool {
  stage = tab.bounding_box(css(".stage"))
  scale = stage.width / F64(screen.width)
  boxes = tab.bounding_boxes(css(selector))
  if boxes.size != places.size { return false }

  for at, box in boxes {
    rect = places[at]
    edges = [
      (box.x - stage.x, rect.x),
      (box.y - stage.y, rect.y),
      (box.width, rect.width),
      (box.height, rect.height),
    ]
    if edges.any(((drawn, meant)) => (drawn - F64(meant) * scale).abs() > rounding) { return false }
  }

  true
}

// Pointing fails the test if anything lies over the element there, or if it's clipped there.
fn touch_each_side(tab: BrowserTab, selector: Str, inset: F64) {
  box = tab.bounding_box(css(selector))
  (middle_x, middle_y) = (box.width / 2.0, box.height / 2.0)
  for x in [inset, middle_x, box.width - inset] { tab.point_at(css(selector), x, middle_y) }
  for y in [inset, box.height - inset] { tab.point_at(css(selector), middle_x, y) }
}

test "on every screen and starter, each tile is drawn where the proved layout puts it" {
  set_time_limit(120s)
  tab = open_tab("/")
  tab.resize(each(1280, 360), 800)

  // These captions are short enough for the phone.
  var hers = Profile { needs: Needs { line_length: 23 } }
  scenes = Script.all_hands.scenes()
  for button in ["Rehearse", "Crowded all-hands"] { tab.click(button) }
  for device in Device.all {
    for starter in Starter.all {
      screen = hers.plan(device).screen()
      hers.plan(device) = starter.arrange(screen, hers.needs)
      rehearse(tab, hers, device)

      // A small meeting, a crowded handover, the same with slides, and slides alone.
      for step in [0, 2, 4, 8] {
        tab.click("Step {step + 1}")
        now = scenes[step].now
        shown = layout.lay_out(hers.plan(device), hers.needs, now) else panic("this is possible")
        expect is_drawn_at(tab, ".tile", tiles_of(shown), screen)
        expect is_drawn_at(
          tab,
          ".signer.active, .captions",
          [shown.signer.rect, shown.captions],
          screen,
        )

        faces = tab.count(css(".person"))
        more = if faces < now.present.size { " +{now.present.size - faces} more" } else { "" }
        expect tab.texts(css(".head-count > :is(span, strong):not(.who)")).join(" ")
          == "{faces} shown{more}"
      }
    }
  }
}

// From the bottom of the pile to the top.
fn tiles_of(shown: Layout) -> List<Rect> {
  faces = shown.seating.faces.map(face => face.rect)
  above = [shown.seating.counter, shown.partner?.rect, shown.signer.rect, shown.captions]
  [shown.content.slides].filter_map(tile => tile) + faces + above.filter_map(tile => tile)
}

test "nothing else on the page lies over an interpreter or the captions" {
  tab = open_tab("/")
  tab.resize(each(1280, 360), 800)
  for button in ["Rehearse", "Step 9"] { tab.click(button) }
  expect tab.texts(css(".signer .name")) == ["Maya · watching", "Theo · signing"]
  touch_each_side(tab, ".signer.active", 1.0)
  touch_each_side(tab, ".signer.partner", 1.0)

  // The gap between tiles is cut from the captions' padding.
  touch_each_side(tab, ".captions", 3.0)
}

fn is_within(inner: BoundingBox, outer: BoundingBox, margin: F64) -> Bool {
  gaps = [
    inner.x - outer.x,
    inner.y - outer.y,
    outer.x + outer.width - inner.x - inner.width,
    outer.y + outer.height - inner.y - inner.height,
  ]
  gaps.all(gap => gap >= margin - rounding)
}

// Her interpreters and captions have just their minimum sizes, so there's nothing to spare.
fn at_her_minimums(wanted: Needs) -> Profile {
  var hers = Profile { needs: wanted }
  (signer, text) = (wanted.least(:interpreter), wanted.least(:captions))
  hers.monitor.anchors = Anchors {
    interpreter: signer.at(0, 0),
    partner: signer.at(signer.width, 0),
    captions: text.at(0, signer.height),
  }

  hers
}

test "in the smallest tile, no hand or arm is cut off at any point of the signing" {
  set_time_limit(180s)
  tab = open_tab("/")
  tab.set_frame_rate(9)
  for (side_room, head_room) in [(10, 0), (45, 0), (10, 30), (45, 30)] {
    rehearse(tab, at_her_minimums(Needs { side_room, head_room }), :monitor)
    tab.click("Step 8")
    tab.click("Play")

    // The boxes leave out the strokes, and a finger's is 1 cm to either side.
    [partner, active] = tab.bounding_boxes(css(".signer")) else panic("it's a handover")
    centimeter = active.height / F64(80 + head_room)
    expect are_limbs_within(tab, ".signer.partner", partner, centimeter)

    // Each of the eight poses takes five frames.
    for _ in 0..40 {
      expect are_limbs_within(tab, ".signer.active", active, centimeter)
      wait(111ms)
    }

    tab.click("Pause")
  }
}

// Each arm is two lines, and each hand five.
fn are_limbs_within(tab: BrowserTab, tile: Str, outer: BoundingBox, margin: F64) -> Bool {
  parts = tab.bounding_boxes(css("{tile} .figure line"))
  parts.size == 14 and parts.all(part => is_within(part, outer, margin))
}

test "an interpreter's name is under their hands" {
  tab = open_tab("/")
  tab.click("Handover")
  expect tab.count(css(".signer > .name ~ .figure:last-child")) == 2
}

test "in a narrow window, the speaker's label stays off the interpreter beside it" {
  var hers = Profile { needs: Needs { speaker_width: 120 } }
  hers.monitor.anchors.interpreter = Rect(120, 450, 560, 630)
  hers.monitor.sharing.speaker = Rect(0, 600, 120, 90)
  tab = open_tab("/")
  tab.resize(360, 740)
  tab.store(:unsent, "sightline", json.encode(hers))
  tab.click("Monitor")
  label = tab.bounding_box(css(".block-speaker .tag"))
  expect label.x + label.width <= tab.bounding_box(css(".signer")).x + rounding
}

test "at any scale, each label is within its own block, however small that is" {
  set_time_limit(120s)
  var hers = Profile { needs: Needs { slides_width: 240, speaker_width: 120, face_width: 80 } }
  tab = open_tab("/")
  for (width, height) in [(1280, 720), (4000, 720), (1280, 4000), (4000, 4000)] {
    hers.laptop = Profile {}.laptop.resized(width, height)
    for block in hers.needs.priorities {
      drawn = hers.laptop.drawn(block, true)
      hers.laptop.draw(block, true, hers.needs.least(block).at(drawn.x, drawn.y))
    }

    tab.store(:unsent, "sightline", json.encode(hers))
    for window_width in [1280, 360] {
      tab.resize(window_width, 700)
      labels = tab.bounding_boxes(css(".tag"))
      expect labels.size == 3
      for at, block in tab.bounding_boxes(css(".handle:has(.tag)")) {
        expect is_within(labels[at], block, 0.0)
      }
    }
  }
}

test "in the smallest block, captions have her text size and no row is cut off" {
  set_time_limit(120s)
  tab = open_tab("/")
  tab.resize(each(1280, 360), 800)
  for (text_size, lines, line_length) in [
    (14, 1, 20), (14, 5, 20), (26, 2, 32), (56, 3, 20), (48, 1, 64),
  ] {
    wanted = Needs { text_size, lines, line_length }
    rehearse(tab, at_her_minimums(wanted), :monitor)
    pixel = tab.bounding_box(css(".stage")).width / 1920.0
    var most_rows = 0
    for step in 1..=13 {
      tab.click("Step {step}")
      block = tab.bounding_box(css(".captions"))
      rows = tab.bounding_boxes(css(".captions text"))
      most_rows = max(most_rows, rows.size)
      expect tab.attribute(css(".captions svg"), "font-size") == "{text_size}"
      for at, row in rows {
        // A line is 1.3 times as high as its text.
        expect (row.y - rows[0].y - 1.3 * F64(at * text_size) * pixel).abs() <= rounding
        expect is_within(row, block, 0.0)
      }
    }

    // The longest line of the script takes four rows of 20 characters.
    expect most_rows == min(lines, 4)
  }
}
