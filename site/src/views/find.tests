import json
import test_tabs { BrowserTab, css, open_tab }
import ../helpers {
  limits_in, marked, notes, place_of, raise_priority, share_an_edge, verdict, warnings,
}
import ../rules/geometry { Rect }
import ../rules/needs { Needs }
import ../rules/profile { Profile }
import ../rules/situation { Situation }

with test_tabs

const find = "Find a layout"
const stayed = "The interpreter and captions stayed where they were."
const moved = "The interpreter and captions moved."
const all_own = "The slides, speaker and gallery have their own places."

const offering = "Any one of these changes would give all three blocks their own places, and would apply to all your screens:"

fn offers(tab: BrowserTab) -> List<Text> { tab.texts(css(".finding button")) }

// What the guide says of the laptop's limits.
fn limits_in_guide(tab: BrowserTab) -> Text {
  tab.click("Share")
  advice = tab.texts(css(".setup > p"))[0]
  tab.click("Arrange")
  limits_in(advice)
}

fn message(tab: BrowserTab) -> Text { tab.texts(css(".finding[role=status] p")).join(" ") }

fn anchors(tab: BrowserTab) -> List<Rect> {
  [place_of(tab, ".signer.active"), place_of(tab, ".captions")]
}

// Every tile's place in every situation. It leaves Presentation on show.
fn drawing(tab: BrowserTab) -> List<Rect> {
  var found = List<Rect>()
  for when in Situation.all {
    tab.click(when.label)
    for at in 1..=tab.count(css(".stage > .tile")) {
      found.push(place_of(tab, ".stage > :nth-child({at})"))
    }
  }

  tab.click("Presentation")
  found
}

test "a press makes the usual laptop work, around the same interpreter and captions" {
  tab = open_tab("/")
  is_gallery_first = each(false, true)
  if is_gallery_first { raise_priority(tab, "Gallery", 2) }
  before = drawing(tab)
  expect verdict(tab) == "Works, with limits" and marked(tab) == ["Handover with slides"]
  tab.click(find)
  expect verdict(tab) == "Works for me" and marked(tab).is_empty()
  for when in Situation.all {
    tab.click(when.label)
    expect notes(tab) == ["Everything fits as you drew it."]
    expect anchors(tab) == [Rect(0, 300, 450, 420), Rect(450, 610, 830, 110)]
  }

  expect message(tab) == "{stayed} {all_own}"
  tab.click("Presentation")
  (slides, gallery) = (place_of(tab, ".slides"), place_of(tab, ".handle.block-gallery"))
  expect slides.width >= 640 and slides.height >= 360
  expect (gallery.width / 120) * (gallery.height / 90) >= 4

  tab.click("Share")
  expect tab.texts(css(".verdict"))[0] == "Works for me"
  tab.click("Rehearse")
  for step in 1..=13 {
    tab.click("Step {step}")
    expect warnings(tab).is_empty()
  }

  for button in ["Arrange", "Undo"] { tab.click(button) }
  expect drawing(tab) == before and tab.is_disabled("Undo") != is_gallery_first
}

test "a press only redraws the screen on show, if that has limits, and the drawing is saved" {
  tab = open_tab("/")
  for button in ["Monitor", find] { tab.click(button) }
  expect message(tab) == "This screen already works for you, so nothing was changed."
  expect tab.is_disabled("Undo")
  tab.click("Phone")
  expect not tab.is_visible(find)
  for button in ["Tablet", find] { tab.click(button) }
  expect verdict(tab) == "Works for me" and anchors(tab)[0] == Rect(0, 540, 480, 420)
  tab.click("Laptop")
  expect marked(tab) == ["Handover with slides"]
  tab.reload()
  tab.click("Tablet")
  expect verdict(tab) == "Works for me"
}

test "it finds a layout where no rows and columns fit" {
  tab = open_tab("/")
  tab.type("Signer's height", "340")
  tab.type("Text size", "41")
  tab.click("Handover with slides")
  expect warnings(tab).has("The slides aren't shown")
  tab.click(find)
  expect verdict(tab) == "Works for me"
  expect anchors(tab) == [Rect(0, 300, 450, 420), Rect(450, 593, 830, 127)]
}

test "the interpreter and captions move for wide slides, and keep together" {
  tab = open_tab("/")
  tab.type("Slides: minimum width", "900")
  tab.click(find)
  expect verdict(tab) == "Works for me" and message(tab) == "{moved} {all_own}"
  [signer, captions] = anchors(tab) else panic("there are two")
  expect signer.width > 300 and signer.height > 270
  expect 2 * signer.x + signer.width <= 1280 and 2 * signer.y + signer.height >= 720
  expect share_an_edge(signer, captions)
  slides = place_of(tab, ".slides")
  expect slides.width >= 900 and slides.height >= 507
}

test "slides that share a place bring offers, and a press or an offer is one step of Undo" {
  tab = open_tab("/")
  tab.type("Signer's height", "420")
  before = drawing(tab)
  tab.click(find)
  expect anchors(tab) == [Rect(0, 247, 525, 473), Rect(525, 610, 755, 110)]
  pressed = drawing(tab)
  expect limits_in_guide(tab) == "The slides aren't shown in Handover with slides."
  for _ in 0..2 {
    tab.click(find)
    expect drawing(tab) == pressed
    expect message(tab)
      == "{stayed} The slides share the second interpreter's place, and give way in a handover. {offering}"
    expect offers(tab) == [
      "Signer's height: 400 px",
      "Room beside each shoulder: 16 cm",
      "Room above the head: 5 cm",
      "Slides: minimum width: 420 px",
    ]
  }

  tab.click("Slides: minimum width: 420 px")
  expect verdict(tab) == "Works for me" and message(tab).ends_with(all_own) and tab.is_focused(find)
  expect offers(tab).is_empty()
  expect tab.value("Signer's height") == "420" and tab.value("Slides: minimum width") == "420"
  tab.click("Undo")
  expect tab.value("Slides: minimum width") == "480" and drawing(tab) == pressed
  tab.click("Undo")
  expect tab.value("Signer's height") == "420" and drawing(tab) == before
}

test "an offer finds the layout even if its need alone would make the screen work" {
  tab = open_tab("/")
  tab.type("Signer's height", "500")
  raise_priority(tab, "Speaker", 1)
  tab.click(find)
  tab.type("Slides: minimum width", "260")
  expect verdict(tab) == "Works for me"
  with_need_alone = drawing(tab)
  for button in ["Undo", find, "Slides: minimum width: 260 px"] { tab.click(button) }
  expect message(tab).ends_with(all_own) and drawing(tab) != with_need_alone
}

fn saved(tab: BrowserTab) -> Profile {
  json.try_decode<Profile>(tab.stored(:unsent, "sightline") else "") else panic("nothing is saved")
}

test "a press changes only this screen's blocks, and an offer only its own need besides" {
  tab = open_tab("/")
  before = Profile { needs: Needs { slides_width: 900, speaker_width: 400 }, name: "Ada" }
  tab.store(:unsent, "sightline", json.encode(before))
  tab.click(find)
  after = saved(tab)
  expect after == Profile { ..before, laptop: after.laptop }
  expect after.laptop != before.laptop and after.laptop.screen() == before.laptop.screen()
  tab.click("Speaker: minimum width: 280 px")
  expect saved(tab) == Profile {
    ..before,
    needs: Needs { ..before.needs, speaker_width: 280 },
    laptop: saved(tab).laptop,
  }

  // It's an ordinary drawing, which she can go on to edit.
  signer = anchors(tab)[0]
  tab.press_in("Interpreter block", "shift+up")
  expect anchors(tab)[0].height < signer.height
}

const narrower: List<Text> = ["Slides: minimum width: 800 px", "Speaker: minimum width: 280 px"]

fn open_crowded() -> BrowserTab {
  tab = open_tab("/")
  tab.type("Slides: minimum width", "900")
  tab.type("Speaker: minimum width", "400")
  tab
}

test "a speaker who's left out by wide slides still has room without them" {
  tab = open_crowded()
  tab.click(find)
  expect message(tab) == "{moved} The speaker is left out. {offering}" and offers(tab) == narrower
  expect limits_in_guide(tab)
    == "The speaker is too small in Presentation and in Handover with slides."
  tab.click(find)
  expect offers(tab) == narrower
  tab.type("Lines", "1")
  expect message(tab) == "" and offers(tab).is_empty()
}

test "with the speaker first, it's the slides that are left out" {
  tab = open_crowded()
  raise_priority(tab, "Speaker", 1)
  tab.click(find)
  expect message(tab) == "{stayed} The slides are left out. {offering}" and offers(tab) == narrower
  expect anchors(tab) == [Rect(0, 300, 450, 420), Rect(450, 610, 830, 110)]
  expect limits_in_guide(tab)
    == "The slides aren't shown in Presentation and in Handover with slides."
}

test "on the phone, no single change would do, and the page doesn't scroll sideways" {
  tab = open_tab("/")
  tab.resize(390, 800)
  for button in ["Phone", "Characters in a line: 23", "Handover"] { tab.click(button) }
  expect warnings(tab) == ["The speaker is too small"]
  tab.click(find)
  expect message(tab)
    == "{moved} The slides are left out. No single change would do enough to give all three blocks their own places."
  expect marked(tab) == ["Presentation", "Handover with slides"] and offers(tab).is_empty()
  for when in Situation.all {
    tab.click(when.label)
    speaker = place_of(tab, ".speaking")
    expect speaker.width >= 200 and speaker.height >= 150
    expect not tab.overflows_horizontally(css("html"))
  }
}

test "the message goes at her next change, Undo, Redo, or switch of screen or tab" {
  (tab, other) = (open_tab("/"), open_tab("/"))
  for button in ["Right", "Undo", "Monitor", find] { tab.click(button) }

  // None of these is a change or a switch.
  for button in ["Monitor", "Arrange", "Handover", "Show minimums", "Actual size"] {
    tab.click(button)
  }

  expect message(tab).contains("already works")
  match each("slider", "key", "starter", "Redo", "Undo", "screen", "tab", "elsewhere") {
    "slider" => tab.type("Lines", "1")
    "key" => tab.press_in("Interpreter block", "up")
    "starter" => tab.click("Middle")
    "Redo" => tab.click("Redo")
    "Undo" => for button in ["Laptop", find, "Undo"] { tab.click(button) }
    "screen" => for button in ["Tablet", "Monitor"] { tab.click(button) }
    "tab" => for button in ["Share", "Arrange"] { tab.click(button) }
    else => other.type("Lines", "1")
  }

  expect message(tab) == ""
}
