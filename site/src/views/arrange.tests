import json
import random
import test_tabs { BrowserTab, css, open_tab }
import ../generated
import ../helpers { limits_named, marked, notes, place_of, raise_priority, verdict, warnings }
import ../rules/geometry { Extent }
import ../rules/needs { Setting }
import ../rules/profile { Device, Profile }

with test_tabs

const too_small = "The speaker is too small"

// Each situation that has a warning, with that warning.
fn warnings_by_situation(tab: BrowserTab) -> List<Text> {
  var found = List<Text>()
  for when in Situation.all {
    tab.click(when.label)
    found.extend(warnings(tab).map(warning => "{when.label}: {warning}"))
  }

  found
}

test "with the usual needs, she's warned that the speaker is too small in a handover with slides" {
  tab = open_tab("/")
  expect warnings_by_situation(tab) == ["Handover with slides: {too_small}"]
  expect tab.texts(css(".limit .hint"))
    == ["They're 138 px wide and 110 high with the gallery full. Your minimum is 200 × 150."]
  expect notes(tab) == ["Speaker: no room, so they come first in the gallery."]
}

test "a warning comes with a change, and goes with its undoing" {
  tab = open_tab("/")
  tab.type("Speaker: minimum width", "500")
  expect warnings(tab) == [too_small]
  expect tab.texts(css(".limit .hint"))
    == ["They're 138 px wide and 110 high with the gallery full. Your minimum is 500 × 375."]
  tab.click("Undo")
  expect warnings(tab).is_empty()
}

test "the speaker is judged with the gallery full, and not as they're drawn" {
  tab = open_tab("/")
  raise_priority(tab, "Gallery", 2)
  tab.click("Discussion")
  tab.focus("Gallery block")
  for (field, amount) in [("Width", 830), ("Height", 610), ("From left", 450), ("From top", 0)] {
    tab.type(field, "{amount}")
    tab.press("enter")
  }

  expect warnings(tab).is_empty()
  tab.click("Handover")
  expect place_of(tab, ".speaking").extent() == Extent { width: 207, height: 203 }
  expect warnings(tab) == [too_small]
  expect tab.texts(css(".limit .hint"))
    == ["They're 138 px wide and 101 high with the gallery full. Your minimum is 200 × 150."]
}

test "she's told once of slides or a speaker that aren't shown" {
  tab = open_tab("/")
  tab.type("Slides: minimum width", "900")
  expect warnings_by_situation(tab)
    == ["Presentation: The slides aren't shown", "Handover with slides: The slides aren't shown"]
  tab.click("Presentation")
  expect tab.texts(css(".limit .hint")) == ["There's no room. Your minimum is 900 × 507."]
  expect notes(tab).is_empty()

  tab.click("Undo")
  tab.type("Gallery: minimum face width", "200")
  expect warnings_by_situation(tab) == ["Handover with slides: The speaker isn't shown"]
  expect notes(tab) == ["Gallery: no room, so they're in the overflow count."]
}

test "whatever she needs and draws, Arrange warns of just the limits that the guide names" {
  set_time_limit(120s)
  tab = open_tab("/")
  var dice = random.new(1), seen = Set<Text>()
  for _ in 0..40 {
    device = Device.all[dice.below(Device.all.size)]
    tab.store(:unsent, "sightline", json.encode(drawn_at_random(device, edit dice)))
    tab.click("Share")
    advice = tab.texts(css(".setup > p"))[Int(device)]
    in_guide = tab.texts(css(".verdict"))[Int(device)]
    for button in ["Arrange", device.label] { tab.click(button) }
    expect verdict(tab) == in_guide
    for when in Situation.all {
      tab.click(when.label)
      named = limits_named(advice, when)
      expect warnings(tab) == named
      expect marked(tab).has(when.label) == not named.is_empty()

      // No note repeats a warning, or contradicts one.
      noted = notes(tab).join(" ")
      expect not noted.contains("Slides: no room")
      expect not noted.contains("Speaker: no room, so they're in the overflow count")
      expect named.is_empty() or not noted.contains("Everything fits")
      for warning in warnings(tab) { _ = seen.add(warning) }
    }
  }

  expect seen.size == 3
}

// Some of these are impossible on the phone, for which the guide names no limits.
fn drawn_at_random(device: Device, edit dice: random.Rng) -> Profile {
  var hers = Profile {}
  hers.needs.set(:line_length, 20 + dice.below(6))
  for setting in [Setting.slides_width, Setting.speaker_width, Setting.face_width] {
    generated.set_at_random(edit hers.needs, setting, edit dice)
  }

  generated.shuffle_priorities(edit hers.needs, edit dice)
  generated.draw_at_random(edit hers.plan(device), 3, edit dice)
  hers
}

test "a warning follows a drag before it's dropped, and neither covers the stage nor moves it" {
  tab = open_tab("/")
  (width, scrolled) = each((1280, 0.0), (1280, 140.0), (390, 0.0))
  tab.resize(width, 720)
  tab.type("Speaker: minimum width", "250")
  tab.scroll_by(css(".stage"), 0.0, -2000.0)

  // With the page at its end, a taller panel could push the stage from under her pointer.
  tab.scroll_by(css(".stage"), 0.0, scrolled)
  scale = tab.bounding_box(css(".stage")).width / 1280.0
  tab.point_at(css(".handles"), 200.0 * scale, 500.0 * scale)
  steady = css(".stage, aside")
  before = tab.bounding_boxes(steady)
  tab.pointer_down()

  // In the middle of its column, the interpreter leaves no room for the speaker.
  tab.point_at(css(".handles"), 200.0 * scale, 340.0 * scale)
  expect warnings(tab) == [too_small] and marked(tab).has("Presentation")
  expect not tab.bounding_box(css(".limit")).overlaps(tab.bounding_box(css(".window")))
  expect tab.bounding_boxes(steady) == before
  tab.press("escape")
  expect warnings(tab).is_empty() and tab.bounding_boxes(steady) == before
}
