// The quiet margin, from its slider to the guide.
import test_tabs { BrowserTab, css, open_tab }
import ../helpers { marked, place_of, verdict }

with test_tabs

const slider = "Quiet margin"

fn open_with_margin(pixels: Int) -> BrowserTab {
  tab = open_tab("/")
  tab.type(slider, "{pixels}")
  tab
}

test "the slider is the interpreter's fourth, and goes from 0 to 40 px in steps of 2" {
  tab = open_tab("/")
  expect tab.texts(css("aside > .panel:first-child .slider > span"))
    == ["Signer's height", "Room beside each shoulder", "Room above the head", slider]
  expect ["min", "max", "step", "aria-valuetext"].filter_map(name => tab.attribute(slider, name))
    == ["0", "40", "2", "0 px"]
}

test "the margin is saved and undone like the other sliders" {
  tab = open_with_margin(12)
  tab.reload()
  expect tab.value(slider) == "12"
  tab.type(slider, "4")
  expect place_of(tab, ".signer.active") == [4, 304, 442, 412]
  tab.click("Undo")
  expect tab.value(slider) == "12" and tab.is_disabled("Undo")
  tab.click("Redo")
  expect tab.value(slider) == "4"
}

test "a profile that was saved without a margin has none" {
  tab = open_tab("/")
  area = each(test_tabs.TabStorageArea.unsent, test_tabs.TabStorageArea.local)
  tab.store(area, "sightline", `{"needs": {"text_size": 28}}`)
  tab.reload()
  expect tab.count(css(".unreadable")) == 0
  expect tab.value("Text size") == "28" and tab.value(slider) == "0"
}

test "the margin is never a remedy" {
  tab = open_with_margin(12)
  tab.click("Phone")
  expect tab.texts(css(".impossible button")) == ["Text size: 19 px", "Characters in a line: 23"]
}

test "the margin is never an offer, and taking one leaves it alone" {
  tab = open_with_margin(12)
  tab.type("Signer's height", "420")
  tab.click("Find a layout")
  expect tab.texts(css(".finding button")) == [
    "Signer's height: 400 px",
    "Room beside each shoulder: 16 cm",
    "Room above the head: 5 cm",
    "Slides: minimum width: 420 px",
  ]
  tab.click("Signer's height: 400 px")
  expect tab.value(slider) == "12"
}

fn block_numbers(tab: BrowserTab) -> List<Text> {
  ["From left", "From top", "Width", "Height"].map(field => tab.value(field))
}

test "the picture is drawn within the margin, and the blocks and the verdict stay" {
  tab = open_with_margin(12)
  expect place_of(tab, ".signer.active") == [12, 312, 426, 396]
  expect place_of(tab, ".quiet-margin") == [0, 300, 450, 420]
  expect block_numbers(tab) == ["0", "300", "450", "420"]
  expect place_of(tab, ".handle.block-interpreter") == [0, 300, 450, 420]
  expect place_of(tab, ".captions") == [450, 610, 830, 110]
  expect place_of(tab, ".slides") == [450, 110, 830, 500]
  expect verdict(tab) == "Works, with limits" and marked(tab) == ["Handover with slides"]
  tab.click("Right")
  expect place_of(tab, ".signer.active") == [842, 312, 426, 396]
}

test "both interpreters have the margin, and it's one setting for every screen" {
  tab = open_with_margin(40)
  for button in ["Monitor", "Handover"] { tab.click(button) }
  expect place_of(tab, ".signer.active") == [40, 490, 600, 550]
  expect place_of(tab, ".signer.partner") == [40, 40, 600, 370]
  expect verdict(tab) == "Works for me"
  for button in ["Rehearse", "Crowded all-hands"] { tab.click(button) }
  for step in 1..=tab.count(css(".timeline button")) {
    tab.click("Step {step}")
    expect place_of(tab, ".signer.active") == [40, 490, 600, 550]
  }
}

test "the margin narrows before a picture goes below her minimum" {
  tab = open_with_margin(40)
  tab.click("Handover")
  expect place_of(tab, ".signer.partner") == [40, 15, 370, 270]
  tab.type("Signer's height", "340")
  expect tab.texts(css(".minimum"))[0] == "At least 425 × 383"
  expect place_of(tab, ".signer.active") == [12, 318, 426, 384]
  expect tab.value(slider) == "40"
}

test "Show minimums shows the picture at her minimum, and takes no margin from that" {
  tab = open_with_margin(12)
  tab.click("Show minimums")
  expect place_of(tab, ".signer.active") == [75, 375, 300, 270]
}
