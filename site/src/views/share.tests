import test_tabs { BrowserTab, css, open_tab }

with test_tabs

// She has put the laptop's interpreter on the right, and left out two screens.
fn open_guide() -> BrowserTab {
  tab = open_tab("/")
  tab.click("Right")
  tab.click("Share")
  tab.type("Your name", "Ada <b>")
  tab.type("A note for hosts", "I use BSL.")
  tab.click("Monitor")
  tab.click("Tablet")
  tab
}

test "the guide shows her words and the screens that she chose" {
  tab = open_guide()
  expect tab.texts(css(".guide h2, .guide .note"))
    == ["Setting up a meeting for Ada <b>", "I use BSL."]
  expect tab.texts(css(".setup h3"))
    == ["Laptop, 1280 × 720 Works for me", "Phone, 390 × 780 Doesn't work for me"]
  tab.click("Tablet")
  expect tab.count(css(".guide figure")) == 8
}

test "the diagrams are of her own arrangement" {
  tab = open_guide()
  handover = ".guide figure:nth-child(3)"
  expect ["x", "y", "width", "height"].filter_map(
    name => tab.attribute(css("{handover} .block-interpreter rect"), name)
  ) == ["830", "300", "450", "420"]
  expect tab.texts(css("{handover} .block-gallery text")) == ["Gallery", "830 × 300"]
}

test "only the guide is printed" {
  tab = open_guide()
  expect tab.is_visible("Make it yours") and tab.is_visible("Sightline")
  tab.set_printing(true)
  expect not tab.is_visible("Make it yours") and not tab.is_visible("Sightline")
  expect tab.is_visible("What I need")
}
