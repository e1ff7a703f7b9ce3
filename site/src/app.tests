import test_tabs { css, open_tab }
import ./helpers { notes, place_of, raise_priority, verdict, warnings }
import ./rules/geometry { Rect }

with test_tabs

test "the stage shows or counts all eleven people" {
  tab = open_tab("/")
  expect tab.texts(css(".person .name")) == ["Priya", "Marcus", "Elena", "Kofi", "Hana", "Diego"]
  expect tab.texts(css(".counter")) == ["+5"]
  expect tab.texts(css(".head-count :is(span, strong)"))
    == ["6 shown", "+5 more", "Amara, Felix, Noor, Oscar, Mei"]
}

test "the interpreter is drawn in her signing space" {
  tab = open_tab("/")
  expect tab.attribute(css(".signer.active .figure"), "viewBox") == "-50 -10 100 90"
  expect tab.count(css(".signer.active .hand")) == 2
}

test "captions wrap to their block" {
  tab = open_tab("/")
  expect tab.texts(css(".captions text"))
    == ["Priya: Captions appear here, and", "nothing may cover them."]
}

test "asking for more room for hands raises the minimum, and the interpreter grows to it" {
  tab = open_tab("/")
  tab.type("Signer's height", "300")
  tab.type("Room beside each shoulder", "42")
  expect tab.texts(css(".minimum")) == ["At least 480 × 338", "At least 520 × 88"]
  expect place_of(tab, ".signer.active") == Rect(0, 300, 480, 420)
  expect place_of(tab, ".captions") == Rect(480, 610, 800, 110)
  expect tab.attribute(css(".signer.active .figure"), "viewBox") == "-64 -10 128 90"
}

test "priorities decide who gives way when two blocks want the same room" {
  tab = open_tab("/")
  tab.type("Gallery: minimum face width", "200")
  expect place_of(tab, ".slides") == Rect(450, 110, 830, 500)
  expect tab.texts(css(".head-count strong")) == ["+10 more"]
  raise_priority(tab, "Gallery", 2)
  expect place_of(tab, ".slides") == Rect(450, 150, 830, 460)
  expect tab.texts(css(".head-count strong")) == ["+7 more"]
}

test "a displaced speaker moves across the monitor sooner than shrink to the minimum" {
  tab = open_tab("/")
  for button in ["Monitor", "Middle"] { tab.click(button) }
  tab.type("Signer's height", "440")
  tab.click("Handover with slides")
  expect place_of(tab, ".speaking") == Rect(1410, 0, 510, 420)
}

test "an impossible layout is reported and not drawn, and a remedy mends it" {
  tab = open_tab("/")
  tab.click("Phone")
  expect tab.texts(css(".impossible [role=alert] p"))
    == ["The captions need 520 × 88 px, and the screen is only 390 × 780 px."]
  expect tab.count(css(".stage")) == 0 and tab.attribute(css(".spills"), "width") == "520"
  expect tab.texts(css(".impossible button")) == ["Text size: 19 px", "Characters in a line: 23"]
  tab.click("Characters in a line: 23")
  expect tab.count(css(".impossible")) == 0 and tab.value("Characters in a line") == "23"
  expect place_of(tab, ".captions") == Rect(0, 680, 390, 100)
}

test "a window that's one pixel too low is reported in all three parts, and the next isn't" {
  // Two interpreters side by side are 270 px high, and the captions under them 88.
  (height, is_impossible) = each(("357", true), ("358", false))
  tab = open_tab("/")
  for (field, size) in [("Window width", "600"), ("Window height", height)] {
    tab.type(field, size)
    tab.press("enter")
  }

  for part in ["Arrange", "Rehearse"] {
    tab.click(part)
    expect tab.is_visible("No layout fits this screen") == is_impossible
    expect tab.is_visible(css(".stage")) != is_impossible
  }

  tab.click("Share")
  expect tab.texts(css(".verdict"))[0]
    == if is_impossible { "Doesn't work for me" } else { "Works, with limits" }
}

test "each situation says what had to give way" {
  tab = open_tab("/")
  expect notes(tab) == ["Everything fits as you drew it."]
  tab.click("Handover")
  expect tab.texts(css(".signer .name")) == ["Theo · watching", "Maya · signing"]
  expect notes(tab) == ["Gallery: trimmed to 830 × 300 to make room."]
  tab.click("Handover with slides")
  expect notes(tab) == ["Speaker: no room, so they come first in the gallery."]
  tab.type("Slides: minimum width", "900")
  tab.type("Lines", "3")
  expect notes(tab) == [
    "Captions: set to 830 × 122 to meet your minimum.",
    "Speaker: moved to make room.",
    "Gallery: moved to make room.",
  ]
  expect warnings(tab) == ["The slides aren't shown"]
}

test "starting afresh changes only the screen that's showing" {
  tab = open_tab("/")
  tab.click("Right")
  expect place_of(tab, ".signer.active") == Rect(830, 300, 450, 420)
  tab.click("Monitor")
  expect place_of(tab, ".signer.active") == Rect(0, 450, 680, 630)
}

test "Middle stays in the middle when the slides need too much room" {
  tab = open_tab("/")
  tab.type("Slides: minimum width", each("1000", "800", "1280"))
  tab.click("Middle")
  expect place_of(tab, ".signer.active") == Rect(500, 0, 440, 610)
  expect warnings(tab) == ["The slides aren't shown"]
}

test "Middle makes room for slides that leave the interpreter in the middle third" {
  tab = open_tab("/")
  tab.type("Slides: minimum width", "680")
  tab.click("Middle")
  expect place_of(tab, ".signer.active") == Rect(680, 0, 300, 610)
    and verdict(tab) == "Works for me"
}

test "every part of the page fits a phone" {
  tab = open_tab("/")
  tab.resize(360, 740)
  for place in ["Tablet", "Phone", "Laptop", "Rehearse", "Share"] {
    tab.click(place)
    expect not tab.overflows_horizontally(css("html"))
  }
}

test "clicking and typing at random breaks nothing" {
  set_time_limit(120s)
  tab = open_tab("/")
  tab.set_frame_rate(4)
  tab.click(each("Arrange", "Rehearse", "Share"))
  tab.run_random_steps(40)
}
