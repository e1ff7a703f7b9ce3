import test_tabs { BrowserTab, css, open_tab, wait }
import ../helpers { open_touch_screen, place_of, shows_edge }
import ../rules/geometry { Rect }

with test_tabs

const layer = ".handles"

// Points at a pixel of the laptop's meeting, at whatever scale that's drawn.
fn point(tab: BrowserTab, x: F64, y: F64) {
  scale = tab.bounding_box(css(layer)).width / 1280.0
  tab.point_at(css(layer), x * scale, y * scale)
}

fn hold(tab: BrowserTab, from: (F64, F64), to: (F64, F64)) {
  point(tab, from.0, from.1)
  tab.pointer_down()
  point(tab, to.0, to.1)
}

test "the interpreter can be dragged onto the speaker, who makes way" {
  tab = open_tab("/")
  hold(tab, (200.0, 500.0), (200.0, 200.0))
  tab.pointer_up()
  point(tab, 600.0, 400.0)
  expect place_of(tab, ".signer.active") == Rect(0, 0, 450, 420)
  expect place_of(tab, ".speaking") == Rect(0, 420, 450, 300)
}

test "a corner stops at her minimum" {
  tab = open_tab("/")
  hold(tab, (450.0, 300.0), (20.0, 700.0))
  tab.pointer_up()
  expect place_of(tab, ".signer.active") == Rect(0, 450, 300, 270)
}

test "slides that are held over the interpreter stay whole beside them, and cover nothing" {
  tab = open_tab("/")
  hold(tab, (800.0, 400.0), (600.0, 400.0))
  expect place_of(tab, ".wish") == Rect(250, 110, 830, 500)
  expect place_of(tab, ".slides") == Rect(450, 110, 830, 500)
  expect place_of(tab, ".signer.active") == Rect(0, 300, 450, 420)
}

test "Escape abandons a drag" {
  tab = open_tab("/")
  hold(tab, (200.0, 500.0), (200.0, 200.0))
  tab.press("escape")
  point(tab, 300.0, 250.0)
  tab.pointer_up()
  expect place_of(tab, ".signer.active") == Rect(0, 300, 450, 420)
}

test "a touch that's canceled changes nothing" {
  tab = open_touch_screen()
  tab.finger_down(css(layer), 100.0, 100.0)
  tab.finger_move(css(layer), 160.0, 100.0)
  expect place_of(tab, ".wish") != Rect(0, 0, 450, 300)
  tab.cancel_touch()
  expect place_of(tab, ".speaking") == Rect(0, 0, 450, 300)
  expect tab.count(css(".wish")) == 0 and tab.is_disabled("Undo")
}

test "at actual size, a block and its minimum are as large as their figures say" {
  tab = open_tab("/")
  tab.click("Actual size")
  expect sizes(tab) == [(450.0, 420.0), (830.0, 110.0)]
  tab.click("Show minimums")
  expect sizes(tab) == [(300.0, 270.0), (520.0, 88.0)]
  block = tab.bounding_box(css(".captions"))
  for row in tab.bounding_boxes(css(".captions text")) {
    expect row.x + row.width <= block.x + block.width
  }
}

fn sizes(tab: BrowserTab) -> List<(F64, F64)> {
  tab.bounding_boxes(css(".signer, .captions")).map(box => (box.width, box.height))
}

test "at actual size, the keyboard can scroll across the monitor without moving a block" {
  tab = open_tab("/")
  for button in ["Monitor", "Actual size"] { tab.click(button) }
  before = tab.bounding_box(css(".stage")).x
  tab.focus("Handover with slides")
  for key in ["tab", "right"] { tab.press(key) }
  wait(1s)
  expect tab.bounding_box(css(".stage")).x < before and tab.is_disabled("Undo")
}

test "at actual size, the keyboard can bring each edge of any screen into view" {
  set_time_limit(120s)
  tab = open_tab("/")
  tab.type("Characters in a line", "23")
  tab.click("Actual size")
  for device in ["Laptop", "Monitor", "Tablet", "Phone"] {
    tab.click(device)
    tab.focus("Handover with slides")
    tab.press("tab")
    for key in ["right", "down", "left", "up"] {
      for _ in 0..8 {
        if shows_edge(tab, key) { break }
        for _ in 0..5 { tab.press(key) }
      }

      expect shows_edge(tab, key)
    }
  }
}

test "a press on a block that's partly out of view scrolls nothing" {
  tab = open_tab("/")
  for button in ["Monitor", "Actual size"] { tab.click(button) }
  tab.point_at("Slides block", 40.0, 60.0)
  before = tab.bounding_box(css(".stage"))
  tab.pointer_down()
  tab.pointer_up()
  expect tab.is_focused("Slides block") and tab.bounding_box(css(".stage")) == before
}

test "only the finger that took hold last moves anything" {
  tab = open_touch_screen()
  tab.finger_down(css(layer), 100.0, 100.0)
  tab.finger_down(css(layer), 50.0, 50.0, finger: 2)
  tab.finger_move(css(layer), 200.0, 100.0)
  tab.finger_up()
  tab.finger_up(finger: 2)
  expect place_of(tab, ".speaking") == Rect(0, 0, 450, 300) and tab.is_disabled("Undo")
}
