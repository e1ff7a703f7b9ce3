// These measure the stage in Chromium. A page test sees every transition as finished.
import json
import test_tabs { BoundingBox, BrowserTab, css, open_tab }
import ../rules/layout
import ../rules/profile { Device, Profile }
import ../rules/script { Script }
import ../rules/starters { Starter }

with test_tabs

// The browser rounds each edge to a 64th of a pixel.
const rounding = 0.05

fn rehearse(tab: BrowserTab, hers: Profile, device: Device) {
  tab.store(:local, "sightline", json.encode(hers))
  for button in ["Rehearse", device.label] { tab.click(button) }
}

// Whether the matches are drawn at just these places in the meeting's window, and in this order.
fn is_drawn_at(tab: BrowserTab, selector: Str, places: [Rect], screen: Extent) -> Bool {
  stage = tab.bounding_box(css(".stage"))
  scale = stage.width / F64(screen.width)
  boxes = tab.bounding_boxes(css(selector))
  if boxes.size != places.size { return false }

  for at, box in boxes {
    rect = places[at]
    edges = [
      (box.x - stage.x, rect.x),
      (box.y - stage.y, rect.y),
      (box.width, rect.width),
      (box.height, rect.height),
    ]
    if edges.any(((drawn, meant)) => (drawn - F64(meant) * scale).abs() > rounding) { return false }
  }

  true
}

// Pointing fails the test if anything lies over the element there, or if it's clipped there.
fn touch_each_side(tab: BrowserTab, selector: Str, inset: F64) {
  box = tab.bounding_box(css(selector))
  (middle_x, middle_y) = (box.width / 2.0, box.height / 2.0)
  for x in [inset, middle_x, box.width - inset] { tab.point_at(css(selector), x, middle_y) }
  for y in [inset, box.height - inset] { tab.point_at(css(selector), middle_x, y) }
}

test "on every screen and starter, each tile is drawn where the proved layout puts it" {
  set_time_limit(120s)
  tab = open_tab("/")
  tab.resize(each(1280, 360), 800)

  // These captions are short enough for the phone.
  var hers = Profile { needs: Needs { line_length: 23 } }
  scenes = Script.all_hands.scenes()
  for button in ["Rehearse", "Crowded all-hands"] { tab.click(button) }
  for device in Device.all {
    for starter in Starter.all {
      screen = hers.plan(device).screen()
      hers.plan(device) = starter.arrange(screen, hers.needs)
      rehearse(tab, hers, device)

      // A small meeting, a crowded handover, the same with slides, and slides alone.
      for step in [0, 2, 4, 8] {
        tab.click("Step {step + 1}")
        now = scenes[step].now
        shown = layout.lay_out(hers.plan(device), hers.needs, now) else panic("this is possible")
        expect is_drawn_at(tab, ".tile", tiles_of(shown), screen)
        expect is_drawn_at(
          tab,
          ".signer.active, .captions",
          [shown.signer.rect, shown.captions],
          screen,
        )

        faces = tab.count(css(".person"))
        more = if faces < now.present.size { " +{now.present.size - faces} more" } else { "" }
        expect tab.texts(css(".head-count > :is(span, strong):not(.who)")).join(" ")
          == "{faces} shown{more}"
      }
    }
  }
}

// From the bottom of the pile to the top.
fn tiles_of(shown: Layout) -> List<Rect> {
  faces = shown.seating.faces.map(face => face.rect)
  above = [shown.seating.counter, shown.partner?.rect, shown.signer.rect, shown.captions]
  [shown.shared.slides].filter_map(tile => tile) + faces + above.filter_map(tile => tile)
}

test "nothing else on the page lies over an interpreter or the captions" {
  tab = open_tab("/")
  tab.resize(each(1280, 360), 800)
  for button in ["Rehearse", "Step 9"] { tab.click(button) }
  expect tab.texts(css(".signer .name")) == ["Maya · watching", "Theo · signing"]
  touch_each_side(tab, ".signer.active", 1.0)
  touch_each_side(tab, ".signer.partner", 1.0)

  // The gap between tiles is cut from the captions' padding.
  touch_each_side(tab, ".captions", 3.0)
}
