import test_tabs { css, open_tab }
import ../helpers { open_touch_screen, place_of }
import ../rules/geometry { Rect }
import ../rules/situation { Situation }

with test_tabs

test "arrow keys move a block, and with Shift they resize it" {
  tab = open_tab("/")
  tab.press_in("Speaker block", "shift+left")
  tab.press("shift+up")
  tab.press("shift+up")
  tab.press("down")
  expect place_of(tab, ".speaking") == Rect(0, 10, 440, 280)
  expect ["From left", "From top", "Width", "Height"].map(field => tab.value(field))
    == ["0", "10", "440", "280"]
  tab.click("Discussion")
  expect place_of(tab, ".speaking") == Rect(450, 300, 830, 310)
}

test "a typed size that's too small becomes the minimum, however often it's typed" {
  tab = open_tab("/")
  for typed in ["12", "-99999999"] {
    tab.type("Width", typed)
    tab.press("tab")
    expect tab.value("Width") == "300" and place_of(tab, ".signer.active") == Rect(0, 300, 300, 420)
  }
}

test "a field that's left without a number changes nothing" {
  tab = open_tab("/")
  tab.type("Height", each("", "tall"))
  tab.press("tab")
  expect place_of(tab, ".signer.active") == Rect(0, 300, 450, 420)
}

test "a number that's still being typed doesn't go to the block that's clicked next" {
  tab = open_tab("/")
  tab.type("Width", "400")
  tab.point_at(css(".handles"), 60.0, 60.0)
  tab.pointer_down()
  tab.pointer_up()
  expect tab.texts(css("#selected-block")) == ["Speaker"]
  expect place_of(tab, ".speaking") == Rect(0, 0, 450, 300)
  expect place_of(tab, ".signer.active") == Rect(0, 300, 400, 420)
}

test "a number that's still being typed is kept when a finger drags another block" {
  tab = open_touch_screen()
  tab.type("Width", "400")
  tab.finger_down(css(".handles"), 100.0, 100.0)
  tab.finger_move(css(".handles"), 100.0, 130.0)
  tab.finger_up()
  expect tab.texts(css("#selected-block")) == ["Speaker"] and tab.value("From top") != "0"
  expect place_of(tab, ".signer.active") == Rect(0, 300, 400, 420)
}

test "however she next takes hold of a block, what she typed goes to the one it was meant for" {
  set_time_limit(120s)
  tab = open_touch_screen()
  for is_finger in [false, true] {
    for block in ["Interpreter", "Speaker"] {
      for distance in [0.0, 30.0] {
        tab.click("Left")
        tab.focus("Interpreter block")
        tab.type("Width", "400")
        handle = "{block} block"
        if is_finger {
          tab.finger_down(handle, 60.0, 60.0)
          if distance > 0.0 { tab.finger_move(handle, 60.0 + distance, 60.0) }
          tab.finger_up()
        } else {
          tab.point_at(handle, 60.0, 60.0)
          tab.pointer_down()
          tab.point_at(handle, 60.0 + distance, 60.0)
          tab.pointer_up()
        }

        expect tab.texts(css("#selected-block")) == [block]
        tab.focus("Discussion")
        expect place_of(tab, ".signer.active").width == 400
        tab.focus("Speaker block")
        expect tab.value("Width") == "450"
      }
    }
  }
}

test "the arrangement scales with its window, until her minimums no longer fit" {
  tab = open_tab("/")
  tab.type("Window width", "2560")
  tab.press("enter")
  expect place_of(tab, ".captions") == Rect(900, 610, 1660, 110)
  tab.type("Window width", "5")
  tab.press("enter")
  expect tab.has_text(css(".impossible"), "the screen is only 300 × 720 px")
}

test "an interpreter who would crowd out a handover is trimmed, and she's told why" {
  tab = open_tab("/")
  for (field, size) in [("Height", "600"), ("Width", "1280")] {
    tab.type(field, size)
    tab.press("enter")
  }

  expect tab.is_visible(
    "Interpreter: trimmed to 980 × 600 to leave room for captions and a handover."
  )
}

test "trying a larger window and going back leaves her blocks as they were" {
  tab = open_tab("/")
  for width in ["1366", "1280"] {
    tab.type("Window width", width)
    tab.press("enter")
  }

  expect place_of(tab, ".signer.active") == Rect(0, 300, 450, 420)
}

test "the keyboard can get from the interpreter's block to the interpreter's fields" {
  tab = open_tab("/")
  tab.press_in("Interpreter block", "enter")
  expect tab.is_focused("From left") and tab.texts(css("#selected-block")) == ["Interpreter"]
}

test "with keys alone, any block that can be dragged can be given an exact size" {
  tab = open_tab("/")
  tab.click("Monitor")
  tab.click(Situation.all[each(0..4)].label)
  for at in 1..=tab.count(css(".handle")) {
    handle = ":nth-child({at} of .handle)"
    tab.focus("Handover with slides")
    for _ in 0..at { tab.press("tab") }

    // One pixel less is off the grid, so the arrow keys couldn't get there.
    width = place_of(tab, handle).width - 1
    for key in ["enter", "tab", "tab"] { tab.press(key) }
    expect tab.is_focused("Width")

    tab.type("Width", "{width}")
    tab.press("enter")
    expect place_of(tab, handle).width == width
  }
}
