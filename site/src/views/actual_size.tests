import test_tabs { BrowserTab, css, open_tab }

with test_tabs

fn open_page() -> BrowserTab {
  tab = open_tab("/")
  tab.resize(1280, 720)
  tab
}

fn sizes(tab: BrowserTab, selector: Str) -> List<(F64, F64)> {
  tab.bounding_boxes(css(selector)).map(box => (box.width, box.height))
}

const to_scale = "The picture is drawn to scale."

test "a rehearsal is to scale and says so, until she turns on Actual size" {
  tab = open_page()
  for button in ["Rehearse", "Step 9"] { tab.click(button) }
  expect tab.is_visible(to_scale)
  tab.click("Actual size")
  expect not tab.is_visible(to_scale)
  expect tab.texts(css(".signer .name")) == ["Maya · watching", "Theo · signing"]
  expect sizes(tab, ".signer") == [(450.0, 300.0), (450.0, 420.0)]
  expect tab.attribute(css(".captions svg"), "font-size") == "34"
  expect tab.attribute(css(".captions svg"), "viewBox") == "0 0 830 110"
  expect sizes(tab, ".captions svg") == [(830.0, 110.0)]
}

test "Actual size is one setting for both parts, which isn't saved or undone" {
  tab = open_page()
  (first, second) = each(("Rehearse", "Arrange"), ("Arrange", "Rehearse"))
  for button in [first, "Actual size", "Share", second] { tab.click(button) }
  expect tab.is_checked("Actual size") and sizes(tab, ".signer") == [(450.0, 420.0)]
  expect tab.is_disabled("Undo") and tab.stored(:unsent, "sightline") is none
  tab.reload()
  expect not tab.is_checked("Actual size")
}
