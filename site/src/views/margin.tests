// The quiet margin, from its slider to the guide.
import test_tabs { BrowserTab, css, open_tab }

with test_tabs

const slider = "Quiet margin"

fn open_with_margin(pixels: Int) -> BrowserTab {
  tab = open_tab("/")
  tab.type(slider, "{pixels}")
  tab
}

test "the slider is the interpreter's fourth, and goes from 0 to 40 px in steps of 2" {
  tab = open_tab("/")
  expect tab.texts(css("aside > .panel:first-child .slider > span"))
    == ["Signer's height", "Room beside each shoulder", "Room above the head", slider]
  expect ["min", "max", "step", "aria-valuetext"].filter_map(name => tab.attribute(slider, name))
    == ["0", "40", "2", "0 px"]
}

test "the margin is saved and undone like the other sliders" {
  tab = open_with_margin(12)
  tab.reload()
  expect tab.value(slider) == "12"
  tab.type(slider, "4")
  tab.click("Undo")
  expect tab.value(slider) == "12" and tab.is_disabled("Undo")
  tab.click("Redo")
  expect tab.value(slider) == "4"
}

test "a profile that was saved without a margin has none" {
  tab = open_tab("/")
  area = each(test_tabs.TabStorageArea.unsent, test_tabs.TabStorageArea.local)
  tab.store(area, "sightline", `{"needs": {"text_size": 28}}`)
  tab.reload()
  expect tab.count(css(".unreadable")) == 0
  expect tab.value("Text size") == "28" and tab.value(slider) == "0"
}

test "the margin is never a remedy" {
  tab = open_with_margin(12)
  tab.click("Phone")
  expect tab.texts(css(".impossible button")) == ["Text size: 19 px", "Characters in a line: 23"]
}

test "the margin is never an offer, and taking one leaves it alone" {
  tab = open_with_margin(12)
  tab.type("Signer's height", "420")
  tab.click("Find a layout")
  expect tab.texts(css(".finding button")) == [
    "Signer's height: 400 px",
    "Room beside each shoulder: 16 cm",
    "Room above the head: 5 cm",
    "Slides: minimum width: 420 px",
  ]
  tab.click("Signer's height: 400 px")
  expect tab.value(slider) == "12"
}
