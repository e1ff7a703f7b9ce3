import test_tabs { BrowserTab, css, open_tab }

with test_tabs

// She has put the laptop's interpreter on the right, and left out two screens.
fn open_guide() -> BrowserTab {
  tab = open_tab("/")
  tab.click("Right")
  tab.click("Share")
  tab.type("Your name", "Ada <b>")
  tab.type("A note for hosts", "I use BSL.")
  tab.click("Monitor")
  tab.click("Tablet")
  tab
}

test "the guide shows her words and the screens that she chose" {
  tab = open_guide()
  expect tab.texts(css(".guide h2, .guide .note"))
    == ["Setting up a meeting for Ada <b>", "I use BSL."]
  expect tab.texts(css(".setup h3"))
    == ["Laptop, 1280 × 720 Works, with limits", "Phone, 390 × 780 Doesn't work for me"]
  tab.click("Tablet")
  expect tab.count(css(".guide figure")) == 8
}

test "the diagrams are of her own arrangement" {
  tab = open_guide()
  handover = ".guide figure:nth-child(3)"
  expect ["x", "y", "width", "height"].filter_map(
    name => tab.attribute(css("{handover} .block-interpreter rect"), name)
  ) == ["830", "300", "450", "420"]
  expect tab.texts(css("{handover} .block-gallery text")) == ["Gallery", "830 × 300"]
}

test "only the guide is printed" {
  tab = open_guide()
  expect tab.is_visible("Make it yours") and tab.is_visible("Sightline")
  tab.set_printing(true)
  expect not tab.is_visible("Make it yours") and not tab.is_visible("Sightline")
  expect tab.is_visible("What I need")
}

test "the download has all that the preview does, with her words escaped" {
  tab = open_guide()
  tab.click("Download the guide")
  [file] = tab.downloads() else panic("there should be one download")
  html = file.text()
  expect file.name == "meeting-setup-guide.html" and html.contains(".guide \{")
  expect html.contains("<h2>Setting up a meeting for Ada &lt;b&gt;</h2>")
  expect html.contains(`<rect x="830" y="300" width="450" height="420"`)
  expect html.split_text("<rect").list().size - 1 == tab.count(css(".guide rect"))
  for words in tab.texts(css(".guide li, .guide p, .guide text, .verdict")) {
    expect html.replace("&#39;", "'").contains(words)
  }
}

test "the copied text describes each diagram" {
  tab = open_guide()
  tab.click("Copy as text")
  text = tab.copied() else panic("nothing was copied")
  expect text.starts_with(
    "Setting up a meeting for Ada <b>\n\nI use BSL.\n\nWhat I need\n- The interpreter"
  )
  expect text.contains("\n- Presentation. Interpreter: bottom right, 450 × 420.")
  expect text.contains("Phone, 390 × 780: Doesn't work for me\nThe captions need 520 × 88 px")
  expect tab.is_visible("Copied. Paste it into the invitation.")
}

test "the preview, the download and the copied text give the same limits" {
  tab = open_tab("/")
  tab.type("Speaker: minimum width", "500")
  for button in ["Share", "Download the guide", "Copy as text"] { tab.click(button) }
  advice = "I can always see the interpreter and captions. The speaker is too small in Handover with slides."
  expect tab.texts(css(".setup h3"))[1] == "Monitor, 1920 × 1080 Works, with limits"
  expect tab.texts(css(".setup p"))[1] == advice
  expect tab.downloads()[0].text().contains("Works, with limits</span></h3>\n<p>{advice}</p>")
  expect tab.copied()?.contains("Monitor, 1920 × 1080: Works, with limits\n{advice}\n") == true
}

test "the preview, the download and the copied text give the width and height that she needs" {
  tab = open_tab("/")
  tab.type("Speaker: minimum width", "160")
  tab.type("Gallery: minimum face width", "140")
  for button in ["Share", "Download the guide", "Copy as text"] { tab.click(button) }
  sizes = "After those, slides (at least 480 × 270 px), then the speaker (at least 160 × 120 px), then other faces (at least 140 × 105 px)."
  expect tab.texts(css(".guide li"))[2] == sizes
  expect tab.downloads()[0].text().contains("<li>{sizes}</li>")
  expect tab.copied()?.contains("\n- {sizes}\n") == true
}
