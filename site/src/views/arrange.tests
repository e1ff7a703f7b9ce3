import test_tabs { BrowserTab, css, open_tab }
import ../helpers { place_of, raise_priority, warnings }

with test_tabs

const too_small = "The speaker is too small"

// Each situation that has a warning, with that warning.
fn warnings_by_situation(tab: BrowserTab) -> List<Text> {
  var found = List<Text>()
  for when in Situation.all {
    tab.click(when.label)
    found.extend(warnings(tab).map(warning => "{when.label}: {warning}"))
  }

  found
}

test "with the usual needs, she's warned that the speaker is too small in a handover with slides" {
  tab = open_tab("/")
  expect warnings_by_situation(tab) == ["Handover with slides: {too_small}"]
  expect tab.texts(css(".shortfall .hint"))
    == ["They're 138 px wide and 110 high with the gallery full. Your minimum is 200 × 150."]
  expect tab.texts(css(".adjustments li"))
    == ["Speaker: no room, so they come first in the gallery."]
}

test "a warning comes with a change, and goes with its undoing" {
  tab = open_tab("/")
  tab.type("Speaker: minimum width", "500")
  expect warnings(tab) == [too_small]
  expect tab.texts(css(".shortfall .hint"))
    == ["They're 138 px wide and 110 high with the gallery full. Your minimum is 500 × 375."]
  tab.click("Undo")
  expect warnings(tab).is_empty()
}

test "the speaker is judged with the gallery full, and not as they're drawn" {
  tab = open_tab("/")
  raise_priority(tab, "Gallery", 2)
  tab.click("Discussion")
  tab.focus("Gallery block")
  for (field, amount) in [("Width", 830), ("Height", 610), ("From left", 450), ("From top", 0)] {
    tab.type(field, "{amount}")
    tab.press("enter")
  }

  expect warnings(tab).is_empty()
  tab.click("Handover")
  expect place_of(tab, ".speaking")[2..] == [207, 203] and warnings(tab) == [too_small]
  expect tab.texts(css(".shortfall .hint"))
    == ["They're 138 px wide and 101 high with the gallery full. Your minimum is 200 × 150."]
}

test "she's told once of slides or a speaker that aren't shown" {
  tab = open_tab("/")
  tab.type("Slides: minimum width", "900")
  expect warnings_by_situation(tab)
    == ["Presentation: The slides aren't shown", "Handover with slides: The slides aren't shown"]
  tab.click("Presentation")
  expect tab.texts(css(".shortfall .hint")) == ["There's no room. Your minimum is 900 × 507."]
  expect tab.texts(css(".adjustments li")).is_empty()

  tab.click("Undo")
  tab.type("Gallery: minimum face width", "200")
  expect warnings_by_situation(tab) == ["Handover with slides: The speaker isn't shown"]
  expect tab.texts(css(".adjustments li"))
    == ["Gallery: no room, so they're in the overflow count."]
}
