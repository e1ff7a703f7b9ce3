import json
import random
import test_tabs { BrowserTab, css, open_tab, wait }
import ../generated
import ../helpers { open_touch_screen, shows_edge }
import ../rules/layout
import ../rules/needs
import ../rules/profile { Device, Profile }
import ../rules/script { Script }
import ../rules/surprises { Surprise }

with test_tabs

fn open_page() -> BrowserTab {
  tab = open_tab("/")
  tab.resize(1280, 720)
  tab
}

fn sizes(tab: BrowserTab, selector: Str) -> List<(F64, F64)> {
  tab.bounding_boxes(css(selector)).map(box => (box.width, box.height))
}

const to_scale = "The picture is drawn to scale."

test "a rehearsal is to scale and says so, until she turns on Actual size" {
  tab = open_page()
  for button in ["Rehearse", "Step 9"] { tab.click(button) }
  expect tab.is_visible(to_scale)
  tab.click("Actual size")
  expect not tab.is_visible(to_scale)
  expect tab.texts(css(".signer .name")) == ["Maya · watching", "Theo · signing"]
  expect sizes(tab, ".signer") == [(450.0, 300.0), (450.0, 420.0)]
  expect tab.attribute(css(".captions svg"), "font-size") == "34"
  expect tab.attribute(css(".captions svg"), "viewBox") == "0 0 830 110"
  expect sizes(tab, ".captions svg") == [(830.0, 110.0)]
}

test "Actual size is one setting for both parts, which isn't saved or undone" {
  tab = open_page()
  (first, second) = each(("Rehearse", "Arrange"), ("Arrange", "Rehearse"))
  for button in [first, "Actual size", "Share", second] { tab.click(button) }
  expect tab.is_checked("Actual size") and sizes(tab, ".signer") == [(450.0, 420.0)]
  expect tab.is_disabled("Undo") and tab.stored(:unsent, "sightline") is none
  tab.reload()
  expect not tab.is_checked("Actual size")
}

test "at actual size, the interpreters and captions have their sizes, and never less than she needs" {
  set_time_limit(120s)
  tab = open_page()
  for button in ["Rehearse", "Step 9", "Actual size"] { tab.click(button) }
  now = Script.check_in.scenes()[8].now

  // The cases share a tab, since Chromium takes seconds to open each one.
  var dice = random.new(1), possible = 0
  for round in 0..40 {
    var hers = Profile { needs: needs.Needs { quiet_margin: 2 * (round % 21) } }
    for setting in needs.minimum_settings {
      generated.set_at_random(edit hers.needs, setting, edit dice)
    }

    device = Device.all[dice.below(Device.all.size)]

    // This leaves some blocks drawn too small, which then get just her minimums.
    resized = hers.plan(device).resized(300 + dice.below(3701), 300 + dice.below(3701))
    hers.plan(device) = resized
    shown = layout.lay_out(resized, hers.needs, now) else continue
    possible += 1
    tab.store(:unsent, "sightline", json.encode(hers))
    tab.resize(320 + dice.below(1600), 500 + dice.below(600))
    tab.click(device.label)

    partner = shown.partner else panic("it's a handover")
    tiles = [
      (".signer.active", shown.signer.picture, hers.needs.least(:interpreter)),
      (".signer.partner", partner.picture, hers.needs.least(:interpreter)),
      (".captions svg", shown.captions, hers.needs.least(:captions)),
    ]
    for (selector, rect, least) in tiles {
      box = tab.bounding_box(css(selector))
      expect (box.width, box.height) == (F64(rect.width), F64(rect.height))
      expect box.width >= F64(least.width) and box.height >= F64(least.height)
    }

    text_size = tab.attribute(css(".captions svg"), "font-size")?.to_int() else panic("no size")
    expect text_size >= hers.needs.text_size
    expect not tab.overflows_horizontally(css("html"))
  }

  expect possible >= 20
}

// Whether the middle of the active interpreter is in the frame.
fn shows_interpreter(tab: BrowserTab) -> Bool {
  (tile, frame) = (tab.bounding_box(css(".signer.active")), tab.bounding_box(css(".actual-size")))
  frame.x < tile.x + tile.width / 2.0 < frame.x + frame.width
    and frame.y < tile.y + tile.height / 2.0 < frame.y + frame.height
}

// How far the frame is scrolled, however the page is.
fn offset(tab: BrowserTab) -> (F64, F64) {
  (stage, frame) = (tab.bounding_box(css(".stage")), tab.bounding_box(css(".actual-size")))
  (frame.x - stage.x, frame.y - stage.y)
}

// The interpreter is 680 × 630, at 1240 from the left and 450 from the top.
fn rehearse_on_the_right(tab: BrowserTab) {
  for button in ["Monitor", "Right", "Rehearse", "Actual size"] { tab.click(button) }
}

test "however she comes to a rehearsal at actual size, the interpreter is in the frame" {
  set_time_limit(120s)
  tab = open_page()
  tab.resize(each(1280, 390), 720)
  rehearse_on_the_right(tab)
  expect shows_interpreter(tab)

  // The phone is impossible, so it has no frame. Undo puts the interpreter back on the left.
  routes: List<List<Text>> = [
    ["Actual size", "Actual size"],
    ["Arrange", "Rehearse"],
    ["Crowded all-hands"],
    ["Phone", "Monitor"],
    ["Laptop"],
    ["Tablet"],
    ["Undo"],
  ]
  for route in routes {
    tab.scroll_by(css(".actual-size"), -2000.0, -2000.0)
    expect not shows_interpreter(tab)
    for button in route { tab.click(button) }
    expect shows_interpreter(tab)
  }
}

test "no step or surprise scrolls the frame, wherever she has left it" {
  set_time_limit(120s)
  tab = open_page()
  tab.set_frame_rate(4)
  rehearse_on_the_right(tab)
  for (across, down) in [(0.0, 0.0), (-700.0, -400.0)] {
    tab.scroll_by(css(".actual-size"), across, down)
    before = offset(tab)
    for step in 1..=13 {
      tab.click("Step {step}")
      expect offset(tab) == before
      tab.click(css(".surprises > :nth-child({step % Surprise.all.size + 1})"))
      expect offset(tab) == before
    }

    for button in ["Step 7", "Play"] { tab.click(button) }
    wait(11s)
    tab.click("Pause")
    expect tab.is_visible("Theo · signing") and offset(tab) == before
  }
}

test "in a rehearsal, the keys, the wheel and a finger can each reach every edge" {
  set_time_limit(120s)
  tab = open_touch_screen()
  tab.resize(1280, 720)
  rehearse_on_the_right(tab)
  tab.press("tab")
  frame = css(".actual-size")
  means = each("keys", "wheel", "finger")
  for (toward, across, down) in [
    ("left", -1.0, 0.0), ("up", 0.0, -1.0), ("right", 1.0, 0.0), ("down", 0.0, 1.0),
  ] {
    expect not shows_edge(tab, toward)
    for _ in 0..12 {
      if shows_edge(tab, toward) { break }

      match means {
        "keys" => for _ in 0..5 { tab.press(toward) }
        "wheel" => tab.scroll_by(frame, 200.0 * across, 200.0 * down)
        else => {
          tab.finger_down(frame, 400.0, 200.0)
          tab.finger_move(frame, 400.0 - 180.0 * across, 200.0 - 180.0 * down)
          tab.finger_up()
        }
      }
    }

    expect shows_edge(tab, toward)
  }
}
