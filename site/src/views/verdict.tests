import test_tabs { css, open_tab }
import ../helpers { marked, places, verdict }

with test_tabs

test "each screen has the guide's verdict, and a mark on each situation that has a limit" {
  tab = open_tab("/")
  expect verdict(tab) == "Works, with limits" and marked(tab) == ["Handover with slides"]
  tab.click("Monitor")
  expect verdict(tab) == "Works for me" and marked(tab).is_empty()
  tab.click("Phone")
  expect verdict(tab) == "Doesn't work for me" and marked(tab).is_empty()
}

test "the verdict and the marks follow each change, and move neither the stage nor a button" {
  tab = open_tab("/")
  tab.resize(each(1280, 1000, 390), 720)
  steady = ".stage, .situations button"
  before = places(tab, steady)
  tab.type("Slides: minimum width", "900")
  expect marked(tab) == ["Presentation", "Handover with slides"] and places(tab, steady) == before
  tab.click("Undo")
  tab.type("Speaker: minimum width", "130")
  expect verdict(tab) == "Works for me" and marked(tab).is_empty()
  expect places(tab, steady) == before
}

test "at 1280 × 720, the verdict, the button and both warnings can be seen without scrolling" {
  tab = open_tab("/")
  tab.resize(1280, 720)
  tab.click("Phone")
  expect tab.bounding_boxes(css(".screen-verdict")).all(box => box.y + box.height <= 720.0)
  for button in ["Characters in a line: 23", "Handover with slides"] { tab.click(button) }
  for _ in ["to scale", "at actual size"] {
    tab.scroll_by(css(".masthead"), 0.0, -2000.0)
    boxes = tab.bounding_boxes(css(".screen-verdict :is(.badge, button), .shortfall"))
    expect tab.bounding_box(css(".masthead")).y == 0.0
    expect boxes.size == 4 and boxes.all(box => box.y + box.height <= 720.0)
    tab.click("Actual size")
  }
}
