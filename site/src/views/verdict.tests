import test_tabs { css, open_tab }
import ../helpers { marked, positions_on_page, verdict }

with test_tabs

test "each screen has the guide's verdict, and a mark on each situation that has a limit" {
  tab = open_tab("/")
  expect verdict(tab) == "Works, with limits" and marked(tab) == ["Handover with slides"]
  tab.click("Monitor")
  expect verdict(tab) == "Works for me" and marked(tab).is_empty()
  tab.click("Phone")
  expect verdict(tab) == "Doesn't work for me" and marked(tab).is_empty()
}

test "the verdict and the marks follow each change, and move neither the stage nor a button" {
  tab = open_tab("/")
  tab.resize(each(1280, 1000, 390), 720)
  steady = ".stage, .situations button"
  before = positions_on_page(tab, steady)
  tab.type("Slides: minimum width", "900")
  expect marked(tab) == ["Presentation", "Handover with slides"]
    and positions_on_page(tab, steady) == before
  tab.click("Undo")
  expect marked(tab) == ["Handover with slides"] and positions_on_page(tab, steady) == before

  // She has to scroll to this slider, and in a wide window the stage follows her down the page.
  tab.focus("Speaker: minimum width")
  scrolled = positions_on_page(tab, steady)
  tab.type("Speaker: minimum width", "130")
  expect verdict(tab) == "Works for me" and marked(tab).is_empty()
  expect positions_on_page(tab, steady) == scrolled
}

test "at 1280 × 720, the verdict, the button and both warnings can be seen without scrolling" {
  tab = open_tab("/")
  tab.resize(1280, 720)

  // The notice of an unreadable save takes some of the room.
  tab.store(:unsent, "sightline", "broken")
  for button in ["Phone", "Characters in a line: 23", "Handover with slides"] { tab.click(button) }
  for _ in ["to scale", "at actual size"] {
    tab.scroll_by(css(".masthead"), 0.0, -2000.0)
    boxes = tab.bounding_boxes(css(".screen-verdict :is(.badge, button), .limit"))
    expect tab.bounding_box(css(".masthead")).y == 0.0
    expect boxes.size == 4 and boxes.all(box => box.y + box.height <= 720.0)
    tab.click("Actual size")
  }
}

test "at 1280 × 720, an impossible screen's verdict is in view however many remedies it has" {
  tab = open_tab("/")
  tab.resize(1280, 720)
  for (field, size) in [("Window width", "1119"), ("Window height", "357")] {
    tab.type(field, size)
    tab.press("enter")
  }

  tab.scroll_by(css(".masthead"), 0.0, -2000.0)
  box = tab.bounding_box(css(".screen-verdict"))
  expect tab.count(css(".impossible button")) == 6 and box.y + box.height <= 720.0
}
