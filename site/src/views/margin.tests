// The quiet margin, from its slider to the guide.
import test_tabs { BrowserTab, css, open_tab }
import ../helpers { marked, notes, place_of, verdict }
import ../rules/geometry { Rect }

with test_tabs

const slider = "Quiet margin"

fn open_with_margin(pixels: Int) -> BrowserTab {
  tab = open_tab("/")
  tab.type(slider, "{pixels}")
  tab
}

test "the slider is the interpreter's fourth, and goes from 0 to 40 px in steps of 2" {
  tab = open_tab("/")
  expect tab.texts(css("aside > .panel:first-child .slider > span"))
    == ["Signer's height", "Room beside each shoulder", "Room above the head", slider]
  expect ["min", "max", "step", "aria-valuetext"].filter_map(name => tab.attribute(slider, name))
    == ["0", "40", "2", "0 px"]
}

test "the margin is saved and undone like the other sliders" {
  tab = open_with_margin(12)
  tab.reload()
  expect tab.value(slider) == "12"
  tab.type(slider, "4")
  expect place_of(tab, ".signer.active") == Rect(4, 304, 442, 412)
  tab.click("Undo")
  expect tab.value(slider) == "12" and tab.is_disabled("Undo")
  tab.click("Redo")
  expect tab.value(slider) == "4"
}

test "a profile that was saved without a margin has none" {
  tab = open_tab("/")
  area = each(test_tabs.TabStorageArea.unsent, test_tabs.TabStorageArea.local)
  tab.store(area, "sightline", `{"needs": {"text_size": 28}}`)
  tab.reload()
  expect tab.count(css(".unreadable")) == 0
  expect tab.value("Text size") == "28" and tab.value(slider) == "0"
}

test "the margin is never a remedy" {
  tab = open_with_margin(12)
  tab.click("Phone")
  expect tab.texts(css(".impossible button")) == ["Text size: 19 px", "Characters in a line: 23"]
}

test "the margin is never an offer, and taking one leaves it alone" {
  tab = open_with_margin(12)
  tab.type("Signer's height", "420")
  tab.click("Find a layout")
  expect tab.texts(css(".finding button")) == [
    "Signer's height: 400 px",
    "Room beside each shoulder: 16 cm",
    "Room above the head: 5 cm",
    "Slides: minimum width: 420 px",
  ]
  tab.click("Signer's height: 400 px")
  expect tab.value(slider) == "12"
}

fn block_numbers(tab: BrowserTab) -> List<Text> {
  ["From left", "From top", "Width", "Height"].map(field => tab.value(field))
}

test "the picture is drawn within the margin, and the blocks and the verdict stay" {
  tab = open_with_margin(12)
  expect place_of(tab, ".signer.active") == Rect(12, 312, 426, 396)
  expect place_of(tab, ".quiet-margin") == Rect(0, 300, 450, 420)
  expect block_numbers(tab) == ["0", "300", "450", "420"]
  expect place_of(tab, ".handle.block-interpreter") == Rect(0, 300, 450, 420)
  expect place_of(tab, ".captions") == Rect(450, 610, 830, 110)
  expect place_of(tab, ".slides") == Rect(450, 110, 830, 500)
  expect verdict(tab) == "Works, with limits" and marked(tab) == ["Handover with slides"]
  tab.click("Right")
  expect place_of(tab, ".signer.active") == Rect(842, 312, 426, 396)
}

test "both interpreters have the margin, and it's one setting for every screen" {
  tab = open_with_margin(40)
  for button in ["Monitor", "Handover"] { tab.click(button) }
  expect place_of(tab, ".signer.active") == Rect(40, 490, 600, 550)
  expect place_of(tab, ".signer.partner") == Rect(40, 40, 600, 370)
  expect verdict(tab) == "Works for me"
  for button in ["Rehearse", "Crowded all-hands"] { tab.click(button) }
  for step in 1..=tab.count(css(".timeline button")) {
    tab.click("Step {step}")
    expect place_of(tab, ".signer.active") == Rect(40, 490, 600, 550)
  }
}

test "the margin narrows before a picture goes below her minimum" {
  tab = open_with_margin(40)
  tab.click("Handover")
  expect place_of(tab, ".signer.partner") == Rect(40, 15, 370, 270)
  tab.type("Signer's height", "340")
  expect tab.texts(css(".minimum"))[0] == "At least 425 × 383"
  expect place_of(tab, ".signer.active") == Rect(12, 318, 426, 384)
  expect tab.value(slider) == "40"
}

test "Arrange notes each margin that's narrowed, though the blocks still fit as she drew them" {
  // The second interpreter's block has 30 px of height to spare.
  tab = open_with_margin(14)
  tab.click("Handover")
  trimmed = "Gallery: trimmed to 830 × 300 to make room."
  expect notes(tab) == [trimmed]
  tab.type(slider, "16")
  expect notes(tab) == [trimmed, "Second interpreter: margin narrowed to keep your minimum."]

  // The interpreter's has 30 px of width to spare, at a minimum of 420.
  tab.click("Presentation")
  fits = "Everything fits as you drew it."
  expect notes(tab) == [fits]
  tab.type("Signer's height", "280")
  tab.type("Room beside each shoulder", "38")
  expect notes(tab) == [fits, "Interpreter: margin narrowed to keep your minimum."]
}

test "Show minimums shows the picture at her minimum, and takes no margin from that" {
  tab = open_with_margin(12)
  tab.click("Show minimums")
  expect place_of(tab, ".signer.active") == Rect(75, 375, 300, 270)
}

test "Right now and the table give the sizes that the pictures measure at actual size" {
  tab = open_with_margin(12)
  for button in ["Rehearse", "Step 9", "Actual size"] { tab.click(button) }
  expect tab.texts(css(".signer .name")) == ["Maya · watching", "Theo · signing"]
  expect tab.bounding_boxes(css(".quiet-margin, .signer")).map(box => (box.width, box.height))
    == [(450.0, 300.0), (426.0, 276.0), (450.0, 420.0), (426.0, 396.0)]
  expect tab.is_visible("Theo is signing at 426 × 396") and tab.is_visible("Maya has 426 × 276.")
  expect tab.is_visible("5 shown, and 6 in the overflow count.")
  row = tab.texts(css("tr:has(.current) > *"))
  expect row[1] == "426 × 396 and 426 × 276" and row[5..] == ["5", "6"]
}

// The guide on the page, in the download and in the copied text.
fn guides(tab: BrowserTab) -> List<Text> {
  for button in ["Share", "Download the guide", "Copy as text"] { tab.click(button) }
  [
    tab.texts(css(".guide")).join(""),
    tab.downloads()[0].text(),
    tab.copied() else panic("nothing was copied"),
  ]
}

test "at first there's no margin, and the guide mentions none" {
  tab = open_tab("/")
  tab.click("Rehearse")
  expect tab.is_visible("Maya is signing at 450 × 420") and tab.count(css(".quiet-margin")) == 0

  // The download's styles have margins of their own.
  expect not guides(tab)
    .any(text => text.replace("margin:", "").replace("margin-", "").contains("margin"))
}

test "every export tells of the margin, and its diagrams give the pictures' sizes" {
  tab = open_with_margin(12)
  written = guides(tab)
  point = "For comfort, a plain dark 12 px margin round each interpreter, with nothing in it. "
    + "Narrow it sooner than go below my minimum. The sizes here are of the picture inside it."
  expect written.all(text => text.contains(point))

  sizes: List<Text> = ["426 × 396", "426 × 276", "656 × 606", "656 × 426", "456 × 396", "316 × 396"]
  handover = ".guide figure:nth-child(3) :is(.block-interpreter, .block-partner)"
  expect tab.texts(css("{handover} text:last-child")) == sizes
  expect written.all(text => sizes.all(size => text.contains(size)))
  expect written[1].contains(`<rect x="12" y="312" width="426" height="396"`)
}
