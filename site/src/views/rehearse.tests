import random
import test_tabs { BrowserTab, css, open_tab, wait }
import ../helpers { place_of, positions_on_page, raise_priority, warnings }
import ../rules/geometry { Rect }
import ../rules/needs { Setting }
import ../rules/profile { Device }
import ../rules/surprises { Surprise }

with test_tabs

fn open_rehearsal() -> BrowserTab {
  tab = open_tab("/")
  tab.set_frame_rate(4)
  tab.click("Rehearse")
  tab
}

fn title(tab: BrowserTab) -> Text { tab.texts(css(".player b")).join("") }

test "a rehearsal plays, pauses, ends and can be replayed" {
  tab = open_rehearsal()
  tab.click("Play")
  wait(6s)
  tab.click("Pause")
  wait(20s)
  expect title(tab) == "Marcus speaks" and tab.texts(css(".speaking .name")) == ["Marcus"]
  expect tab.texts(css(".captions text")).join(" ")
    == "Marcus: Yes. Let's take turns, one voice at a time."
  tab.click("Play")
  wait(70s)
  expect title(tab) == "Marcus leaves" and tab.is_disabled("Next step")
  tab.click("Replay")
  expect title(tab) == "2 people join" and tab.is_disabled("Previous step")
}

test "a rehearsal doesn't run on while she can't see it" {
  tab = open_rehearsal()
  (away, back) = each(("Arrange", "Rehearse"), ("Phone", "Laptop"))
  tab.click("Play")
  tab.click(away)
  wait(20s)
  tab.click(back)
  expect title(tab) == "2 people join"
}

test "a shorter script can be chosen at the end of a longer one" {
  tab = open_rehearsal()
  tab.click("Step 13")
  tab.click("Crowded all-hands")
  expect title(tab) == "8 people join"
}

test "both interpreters show through a handover, and whoever is signing has the same place" {
  tab = open_rehearsal()
  tab.click("Step 7")
  expected: List<List<Text>> = [
    ["Maya · signing"],
    ["Theo · watching", "Maya · signing"],
    ["Maya · watching", "Theo · signing"],
    ["Theo · signing"],
  ]
  for names in expected {
    expect tab.texts(css(".signer .name")) == names
    expect place_of(tab, ".signer.active") == Rect(0, 300, 450, 420)
    tab.click("Next step")
  }
}

test "in a real browser, no tile is ever drawn on an interpreter or the captions" {
  set_time_limit(120s)
  tab = open_rehearsal()
  tab.set_reduced_motion(true)
  for at, present in [3, 3, 6, 6, 6, 11, 11, 11, 11, 11, 11, 11, 10] {
    tab.click("Step {at + 1}")
    tiles = tab.bounding_boxes(css(".tile"))
    for box in tab.bounding_boxes(css(".signer, .captions")) {
      // The browser rounds each edge, so neighbors can share a sliver of a pixel.
      inner = test_tabs.BoundingBox {
        x: box.x + 0.1,
        y: box.y + 0.1,
        width: box.width - 0.2,
        height: box.height - 0.2,
      }

      expect tiles.count(tile => tile.overlaps(inner)) == 1
    }

    counted = tab.texts(css(".counter")).sum(text => text.to_int() else panic("not a count"))
    expect tab.count(css(".person")) + counted == present
  }
}

test "the panel gives this moment's figures" {
  tab = open_rehearsal()
  tab.click("Step 9")
  expect tab.texts(css(".promises b")) == [
    "Theo is signing at 450 × 420",
    "Captions are 34 px",
    "Both interpreters are in view",
    "11 people are here",
    "The speaker is too small",
  ]
  expect tab.texts(css(".promises .hint")) == [
    "Uncovered. Your minimum is 300 × 270.",
    "Uncovered. Your minimum is 26 px.",
    "Maya has 450 × 300.",
    "5 shown, and 6 in the overflow count.",
    "They're 138 px wide and 110 high. Your minimum is 200 × 150.",
  ]
  expect tab.attribute(css(".captions svg"), "font-size") == "34"
}

test "the table measures every step, and leads to it" {
  tab = open_rehearsal()
  tab.click("Theo arrives for a handover")
  expect title(tab) == "Theo arrives for a handover"
  expect tab.texts(css("tr:has(.current) > *"))[1..]
    == ["450 × 420 and 450 × 300", "34 px", "830 px", "Too small 138 px", "5", "6"]
  expect tab.texts(css(".report tbody tr > :nth-child(7)")).join(" ") == "0 0 0 0 0 5 5 6 6 5 0 0 0"
  expect tab.is_visible(
    "Shared slides always have room. The speaker is too small in 2 steps. The overflow count reaches 6."
  )
}

test "slides that have no room are reported" {
  tab = open_rehearsal()
  tab.type("Slides: minimum width", "900")
  expect tab.count(css(".report .badge", text: "No room")) == 6
  expect tab.has_text(css(".report > p"), "The slides have no room in 6 steps.")
}

test "someone who speaks from the overflow comes into view, and surprises last for one step" {
  tab = open_rehearsal()
  tab.click("Play")
  for surprise in ["Add ten people", "Share slides", "Add a person"] { tab.click(surprise) }
  wait(20s)
  expect title(tab) == "Ivan joins" and tab.texts(css(".counter")) == ["+8"]
  tab.click("Change speaker")
  expect tab.texts(css(".speaking .name")) == ["Ivan"]
  expect tab.has_text(css(".head-count .who"), "Zara, Priya")
  for surprise in ["Start handover", "Switch signer", "End handover"] { tab.click(surprise) }
  expect tab.texts(css(".signer .name")) == ["Theo · signing"]
  tab.click("Next step")
  expect tab.texts(css(".person .name")) == ["Marcus", "Priya", "Elena"]
}

test "the last person can't be removed" {
  tab = open_rehearsal()
  for _ in 0..2 { tab.click("Remove a person") }
  expect tab.is_visible("1 person is here")
  expect tab.is_disabled("Remove a person") and tab.is_disabled("Change speaker")
}

test "while it plays, the hands move and the captions come a word at a time" {
  tab = open_rehearsal()
  hand = css(".signer.active .figure > g > .hand")
  still = tab.attribute(hand, "transform")
  tab.click("Play")
  expect tab.texts(css(".captions text")) == ["Priya:"]
  wait(1s)
  expect tab.has_text(css(".captions"), "Morning, all.")
    and not tab.has_text(css(".captions"), "see")
  expect tab.attribute(hand, "transform") != still
}

test "the slide is the one that's being talked about" {
  tab = open_rehearsal()
  tab.click("Step 5")
  expect tab.has_text(css(".slides"), "Sign-ups have doubled")
  tab.click("Step 7")
  expect tab.has_text(css(".slides"), "What comes next")
}

test "a speaker who's below her minimum is reported, for as long as that lasts" {
  tab = open_rehearsal()
  tab.type("Speaker: minimum width", "500")
  tab.click("Step 6")
  expect warnings(tab) == ["The speaker is too small"]
  expect tab.texts(css(".limit .hint"))
    == ["They're 138 px wide and 110 high. Your minimum is 500 × 375."]
  expect steps_marked(tab, "Too small") == [5, 6, 7, 8, 9, 10]
  expect tab.has_text(css(".report > p"), "The speaker is too small in 6 steps.")
  tab.click("Stop sharing")
  expect warnings(tab).is_empty()
}

test "with the usual needs, the speaker is too small in a handover with slides" {
  tab = open_rehearsal()
  expect steps_marked(tab, "Too small") == [8, 9]
  tab.click("Crowded all-hands")
  expect steps_marked(tab, "Too small") == [4, 5, 6]
  expect tab.has_text(css(".report > p"), "The speaker is too small in 3 steps.")
  tab.click("Monitor")
  expect tab.count(css(".report .badge")) == 0
  expect tab.has_text(css(".report > p"), "The speaker always meets your minimum.")
}

test "the tile that's drawn is judged, so a smaller crowd can end a warning" {
  tab = open_rehearsal()
  raise_priority(tab, "Gallery", 1)
  tab.type("Speaker: minimum width", "140")
  tab.click("Step 8")
  for _ in 0..5 { tab.click("Remove a person") }
  expect warnings(tab) == ["The speaker is too small"]

  // Five faces are 166 px wide, where six were 138.
  tab.click("Remove a person")
  expect warnings(tab).is_empty()
}

test "a speaker who isn't shown is reported" {
  tab = open_rehearsal()
  tab.type("Gallery: minimum face width", "200")
  tab.click("Step 8")
  expect warnings(tab) == ["The speaker isn't shown"]
  expect steps_marked(tab, "Not shown") == [8, 9]
  expect tab.has_text(css(".report > p"), "The speaker isn't shown in 2 steps.")
}

test "the slides and the speaker each have a warning, which doesn't look like a tick" {
  tab = open_rehearsal()
  for button in ["Phone", "Characters in a line: 23", "Step 4"] { tab.click(button) }
  expect warnings(tab).is_empty()
  tab.click("Step 5")
  expect warnings(tab) == ["The slides aren't shown"]
  tab.click("Step 9")
  expect tab.texts(css(".limit :is(b, .hint)")) == [
    "The slides aren't shown",
    "There's no room. Your minimum is 480 × 270.",
    "The speaker is too small",
    "They're 130 px wide and 90 high. Your minimum is 200 × 150.",
  ]
  tick = tab.attribute(css(".promises li:first-child path"), "d") else panic("there's no tick")
  expect tab.count(css(".limit path:not([d='{tick}'])")) == 2
}

test "even the smallest slides give way to a handover on the phone, and she's warned" {
  tab = open_rehearsal()
  tab.type("Slides: minimum width", "240")
  tab.type("Speaker: minimum width", "120")
  tab.type("Gallery: minimum face width", "80")
  for button in ["Phone", "Characters in a line: 23", "Step 8"] { tab.click(button) }
  expect warnings(tab) == ["The slides aren't shown"]
}

test "a warning doesn't push away the button that she's pressing" {
  tab = open_rehearsal()
  tab.click("Step 5")
  before = tab.bounding_box(css(".surprises"))
  tab.click("Start handover")
  expect warnings(tab).size == 1 and tab.bounding_box(css(".surprises")) == before
}

test "a warning doesn't push away the slider that caused it" {
  tab = open_rehearsal()
  (width, height) = each((1280, 720), (390, 800))
  tab.resize(width, height)
  tab.click("Step 6")
  controls = ".slider input, .surprises button"
  before = positions_on_page(tab, controls)
  expect before.size == 9 and tab.texts(css(".warnings > *")) == ["No warnings at the moment."]
  tab.type("Speaker: minimum width", "500")
  expect warnings(tab).size == 1 and positions_on_page(tab, controls) == before
}

test "whichever warnings come and go, no control moves, in a window of any width" {
  set_time_limit(240s)
  tab = open_rehearsal()
  for button in ["Phone", "Characters in a line: 23"] { tab.click(button) }
  controls = "button, input, select"
  tab.resize(each(1280, 1000, 800, 390, 320), 800)
  var dice = random.new(1), seen = Set<Text>()
  for device in ["Laptop", "Phone"] {
    tab.click(device)
    before = positions_on_page(tab, controls)
    for _ in 0..8 {
      slide_at_random(tab, edit dice)
      expect positions_on_page(tab, controls) == before
      tab.click("Step {5 + dice.below(6)}")
      expect positions_on_page(tab, controls) == before
      _ = seen.add(warnings(tab).join(", "))
      tab.click(css(".surprises > :nth-child({dice.below(Surprise.all.size) + 1})"))
      expect positions_on_page(tab, controls) == before
      _ = seen.add(warnings(tab).join(", "))
    }
  }

  // With or without the slides' warning, there's either of the speaker's or neither.
  expect seen.size == 6
}

fn slide_at_random(tab: BrowserTab, edit dice: random.Rng) {
  for setting in [Setting.slides_width, Setting.speaker_width, Setting.face_width] {
    notch = dice.below((setting.most - setting.least) / setting.step + 1)
    tab.type(setting.label, "{setting.least + notch * setting.step}")
  }
}

test "at 1280 × 720, both warnings can be seen without scrolling" {
  tab = open_rehearsal()
  tab.resize(1280, 720)
  for button in ["Phone", "Characters in a line: 23", "Step 9"] { tab.click(button) }
  boxes = tab.bounding_boxes(css(".limit"))
  expect tab.bounding_box(css(".masthead")).y == 0.0
  expect boxes.size == 2 and boxes.all(box => box.y + box.height <= 720.0)
}

test "the table's columns all fit beside the panels in a small window" {
  tab = open_rehearsal()
  tab.resize(1024, 768)
  expect tab.bounding_box(css(".report table")).width
    <= tab.bounding_box(css(".report :has(> table)")).width
}

test "whatever she needs and whatever happens, she's warned of just what the stage lacks" {
  set_time_limit(480s)
  tab = open_rehearsal()
  for button in ["Phone", "Characters in a line: 23"] { tab.click(button) }

  // The cases share a tab, since Chromium takes seconds to open each one.
  var dice = random.new(1), seen = Set<Text>()
  for _ in 0..40 {
    tab.click(Device.all[dice.below(Device.all.size)].label)
    slide_at_random(tab, edit dice)
    tab.click("Step {dice.below(13) + 1}")
    expect warnings(tab) == lacking_on_stage(tab)
    expect tab.count(css("tr:has(.current) .badge")) == warnings(tab).size
    for _ in 0..2 {
      tab.click(css(".surprises > :nth-child({dice.below(Surprise.all.size) + 1})"))
      expect warnings(tab) == lacking_on_stage(tab)
      for warning in warnings(tab) { _ = seen.add(warning) }
    }
  }

  expect seen.size == 3
}

// This goes only by what the page draws.
fn lacking_on_stage(tab: BrowserTab) -> List<Text> {
  var lacking = List<Text>()
  if tab.is_visible("Stop sharing") and tab.count(css(".tile.slides")) == 0 {
    lacking.push("The slides aren't shown")
  }

  if tab.count(css(".speaking")) == 0 {
    lacking.push("The speaker isn't shown")
  } else {
    least = tab.value("Speaker: minimum width").to_int() else panic("that isn't a number")
    tile = place_of(tab, ".speaking")
    if tile.width < least or 4 * tile.height < 3 * least {
      lacking.push("The speaker is too small")
    }
  }

  lacking
}

fn steps_marked(tab: BrowserTab, mark: Str) -> List<Int> {
  var steps = List<Int>()
  for at, row in tab.texts(css(".report tbody tr")) {
    if row.contains(mark) { steps.push(at + 1) }
  }

  steps
}
