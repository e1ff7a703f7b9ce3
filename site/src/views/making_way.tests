// Where blocks go when her drawing doesn't fit, and what Arrange says of them.
import test_tabs { BrowserTab, css, open_tab }
import ../helpers { notes, place_of, verdict }
import ../rules/geometry { Rect }
import ../rules/situation { Situation }

with test_tabs

fn open_on(device: Str) -> BrowserTab {
  tab = open_tab("/")
  tab.click(device)
  tab
}

fn type_for(tab: BrowserTab, block: Str, field: Str, pixels: Int) {
  tab.focus("{block} block")
  tab.type(field, "{pixels}")
  tab.press("enter")
}

test "the interpreter keeps all that she drew when the other two only fit side by side" {
  tab = open_on("Tablet")
  tab.click("Middle")
  tab.type("Characters in a line", "20")
  tab.type("Lines", "5")
  tab.type("Text size", "32")
  tab.type("Signer's height", "320")
  tab.click("Handover")
  expect place_of(tab, ".signer.active") == Rect(0, 540, 820, 420)
  expect not notes(tab).any(note => note.starts_with("Interpreter"))
  for (selector, least_width, least_height) in [
    (".signer.partner", 400, 360), (".captions", 404, 228),
  ] {
    place = place_of(tab, selector)
    expect place.width >= least_width and place.height >= least_height and place.bottom() <= 540
  }

  tab.click("Rehearse")
  sizes = tab.texts(css("tbody tr > :nth-child(2)"))
  expect sizes.size > 1 and sizes.all(size => size.starts_with("820 × 420"))
  tab.click("Share")
  for button in ["Laptop", "Monitor"] { tab.click(button) }
  expect tab.texts(css(".guide .block-interpreter text:last-child"))
    == List.filled(4, Text("820 × 420"))
}

test "an interpreter as wide as the tablet is left whole in every situation" {
  tab = open_on("Tablet")
  type_for(tab, "Interpreter", "Width", 820)
  type_for(tab, "Interpreter", "Height", 700)
  for when in Situation.all {
    tab.click(when.label)
    expect place_of(tab, ".signer.active") == Rect(0, 400, 820, 700)
  }
}

test "captions that are pushed onto the interpreter go back whole" {
  tab = open_on("Tablet")
  type_for(tab, "Captions", "From top", each(860, 830, 920, 950))
  expect place_of(tab, ".captions") == Rect(0, 960, 820, 140)
  expect notes(tab) == ["Captions: moved to make room."]
  tab.click("Rehearse")
  expect tab.is_visible("Captions are 41 px")
}

test "a speaker who's nearly all under the interpreter goes back whole" {
  tab = open_on("Monitor")
  type_for(tab, "Speaker", "From top", 440)
  expect place_of(tab, ".speaking") == Rect(0, 0, 680, 450)
}

test "when the interpreter crosses the laptop, the others take all the room that they can" {
  tab = open_on("Laptop")
  type_for(tab, "Interpreter", "From left", 830)
  expect place_of(tab, ".captions") == Rect(450, 190, 830, 110)
  expect place_of(tab, ".slides") == Rect(0, 300, 830, 420)
  expect notes(tab)
    == ["Captions: moved to make room.", "Slides: moved, and trimmed to 830 × 420 to make room."]
  tab.click("Handover with slides")
  expect place_of(tab, ".speaking") == Rect(450, 0, 450, 190) and verdict(tab) == "Works for me"
}

test "the captions give the second interpreter no more than her minimum for them" {
  // The two have the top 400 px, and an interpreter needs 270.
  tab = open_on("Tablet")
  type_for(tab, "Interpreter", "Width", 820)
  type_for(tab, "Interpreter", "Height", 700)
  tab.click("Handover")
  expect place_of(tab, ".captions") == Rect(0, 270, 820, 130)
  expect place_of(tab, ".signer.partner") == Rect(480, 0, 340, 270)
}

test "a block that moves and is trimmed is said to do both" {
  tab = open_on("Monitor")
  tab.click("Handover with slides")
  expect notes(tab) == [
    "Speaker: moved, and trimmed to 680 × 170 to make room.",
    "Gallery: trimmed to 560 × 170 to make room.",
  ]
}

test "captions that grow and jump over the interpreter are said to do both" {
  tab = open_on("Tablet")
  tab.type("Lines", "5")
  tab.type("Text size", "40")
  expect place_of(tab, ".captions") == Rect(0, 260, 820, 280)
  expect notes(tab)[0] == "Captions: moved, and set to 820 × 280 to meet your minimum."
}

test "a block that only grows over its place, or shrinks within it, isn't said to move" {
  tab = open_on("Laptop")
  tab.type("Signer's height", "420")
  tab.click("Handover")
  expect notes(tab)[..3] == [
    "Interpreter: set to 525 × 473 to meet your minimum.",
    "Captions: trimmed to 755 × 110 to make room.",
    "Second interpreter: moved, and set to 525 × 473 to meet your minimum.",
  ]
}
