// Whole jobs, each from a fresh page. They fix the exact answers where the rules allow several.
import test_tabs { BrowserTab, css, open_tab }
import ./helpers { marked, place_of, verdict, warnings }
import ./rules/geometry { Rect }

with test_tabs

const find = "Find a layout"

fn open_with(sliders: [(Str, Int)]) -> BrowserTab {
  tab = open_tab("/")
  for (slider, value) in sliders { tab.type(slider, "{value}") }

  tab
}

// This is the example in README.md.
test "she finds a layout for the laptop, rehearses it and shares it" {
  tab = open_tab("/")
  expect verdict(tab) == "Works, with limits" and marked(tab) == ["Handover with slides"]
  tab.click("Handover with slides")
  expect warnings(tab) == ["The speaker is too small"]
  for button in ["Presentation", find] { tab.click(button) }
  expect verdict(tab) == "Works for me"
  expect place_of(tab, ".signer.active") == Rect(0, 300, 450, 420)
  expect place_of(tab, ".slides") == Rect(450, 213, 830, 397)
  expect place_of(tab, ".speaking") == Rect(901, 0, 379, 213)
  tab.click("Rehearse")
  expect tab.is_visible(
    "Shared slides always have room. The speaker always meets your minimum. Everyone is always shown."
  )

  tab.click("Share")
  expect tab.texts(css(".setup h3"))[0] == "Laptop, 1280 × 720 Works for me"
}

test "the second interpreter stops short of the speaker's place in a handover" {
  tab = open_with([
    ("Signer's height", 340),
    ("Lines", 4),
    ("Characters in a line", 54),
    ("Slides: minimum width", 840),
    ("Speaker: minimum width", 420),
  ])

  for button in [find, "Handover"] { tab.click(button) }
  expect place_of(tab, ".signer.active") == Rect(0, 193, 431, 527)
  expect place_of(tab, ".signer.partner") == Rect(431, 193, 429, 527)
  expect place_of(tab, ".speaking") == Rect(860, 193, 420, 527)
  expect warnings(tab).is_empty()
}

test "a press can take most of the interpreter's size" {
  tab = open_with([("Slides: minimum width", 1280)])
  tab.click("Monitor")
  expect place_of(tab, ".signer.active") == Rect(0, 450, 680, 630)
  tab.click(find)
  expect place_of(tab, ".signer.active") == Rect(0, 571, 367, 346)
  expect place_of(tab, ".slides") == Rect(367, 0, 1553, 896) and verdict(tab) == "Works for me"
}

test "a press can put a limit on a situation that had none" {
  tab = open_with([("Speaker: minimum width", 630), ("Room beside each shoulder", 33)])
  tab.click("Tablet")
  expect marked(tab) == ["Presentation", "Handover with slides"]
  tab.click(find)
  expect marked(tab) == ["Handover", "Handover with slides"]
  expect tab.has_text(
    css(".finding"),
    "The speaker shares the second interpreter's place, and gives way in a handover.",
  )
}

test "an interpreter who could have any corner takes the one that suits the other anchors" {
  tab = open_tab("/")
  for (field, size) in [("Height", "720"), ("Width", "1280")] {
    tab.type(field, size)
    tab.press("enter")
  }

  tab.click("Handover")
  expect place_of(tab, ".signer.active") == Rect(300, 0, 980, 632)
  expect place_of(tab, ".captions") == Rect(450, 632, 830, 88)
  expect place_of(tab, ".signer.partner") == Rect(0, 0, 300, 300)
}

fn copied_guide(tab: BrowserTab) -> Text {
  tab.click("Copy as text")
  tab.copied() else panic("nothing was copied")
}

test "a guide needs neither a name nor a screen" {
  tab = open_tab("/")
  for button in ["Middle", "Share"] { tab.click(button) }
  tab.type("Your name", "   ")
  expect copied_guide(tab).starts_with("Setting up a meeting for me\n")
  expect copied_guide(tab).contains("\n- Discussion. Interpreter: center, 440 × 610.")
  for device in ["Laptop", "Monitor", "Tablet", "Phone"] { tab.click(device) }
  expect tab.is_visible("With no screens included, the guide has no diagrams.")
  expect copied_guide(tab).ends_with("I can't read it and watch the interpreter at once.")
}

test "a screen that no one slider could mend has no remedy" {
  tab = open_with([("Signer's height", 500)])
  tab.click("Phone")
  expect tab.texts(css(".impossible p")) == [
    "The interpreter needs 625 × 563 px, and the screen is only 390 × 780 px.",
    "No single change would make it fit. Try a larger screen.",
  ]
  expect tab.count(css(".impossible button")) == 0
}

test "a crowd that goes off script is still all shown or counted" {
  tab = open_tab("/")
  for button in ["Rehearse", "Crowded all-hands", "Step 8", "Add ten people", "Change speaker"] {
    tab.click(button)
  }

  expect tab.texts(css(".player p > *")) == ["Step 8 of 11 (off script)", "Felix 2 speaks"]
  expect tab.texts(css(".promises li b"))[2..] == ["Ready for a handover", "58 people are here"]
  expect tab.is_visible("6 shown, and 52 in the overflow count.")
}
