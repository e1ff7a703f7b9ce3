import test_tabs { BrowserTab, css, open_blank_tab }
import ./rules/geometry { Rect }
import ./rules/situation { Situation }

pub fn open_touch_screen() -> BrowserTab {
  tab = open_blank_tab()
  tab.add_touch_screen()
  tab.visit("/")
  tab
}

// Where an element of the stage is drawn, in the pixels of the meeting's window.
pub fn place_of(tab: BrowserTab, selector: Str) -> Rect {
  style = tab.attribute(css(selector), "style") else panic("it isn't placed")
  Rect(pixels(style, "--x"), pixels(style, "--y"), pixels(style, "--w"), pixels(style, "--h"))
}

fn pixels(style: Str, property: Str) -> Int {
  rest = style.cut_text("{property}:").1 else panic("it has no such property")
  rest.cut(';').0.trim().to_int() else panic("that isn't a number")
}

pub fn share_an_edge(a: Rect, b: Rect) -> Bool {
  across = min(a.right(), b.right()) - max(a.x, b.x)
  down = min(a.bottom(), b.bottom()) - max(a.y, b.y)
  min(across, down) == 0 and max(across, down) > 0
}

// Where the matches are on the page, in the browser's pixels, however far that's scrolled.
pub fn positions_on_page(tab: BrowserTab, selector: Str) -> List<(F64, F64)> {
  top = tab.bounding_box(css(".masthead")).y
  tab.bounding_boxes(css(selector)).map(box => (box.x, box.y - top))
}

pub fn raise_priority(tab: BrowserTab, block: Str, places: Int) {
  tab.press_in("Move {block}", "space")
  for _ in 0..places { tab.press("up") }
  tab.press("space")
}

// Whether that edge of the stage is in its frame, at actual size.
pub fn shows_edge(tab: BrowserTab, toward: Str) -> Bool {
  (stage, frame) = (tab.bounding_box(css(".stage")), tab.bounding_box(css(".actual-size")))
  match toward {
    "right" => stage.x + stage.width <= frame.x + frame.width
    "down" => stage.y + stage.height <= frame.y + frame.height
    "left" => stage.x >= frame.x
    else => stage.y >= frame.y
  }
}

pub fn verdict(tab: BrowserTab) -> Text { tab.texts(css(".screen-verdict .badge")).join("") }

// The situations that Arrange marks as having a limit.
pub fn marked(tab: BrowserTab) -> List<Text> {
  tab.texts(css("button[aria-describedby=has-limit]:has(.limit-mark svg)"))
}

pub fn warnings(tab: BrowserTab) -> List<Text> { tab.texts(css(".limit b")) }

// What Arrange says of the blocks and margins that had to give way.
pub fn notes(tab: BrowserTab) -> List<Text> { tab.texts(css(".notes li")) }

// The guide's advice on a screen that has limits, without the sentence that it always opens with.
pub fn limits_in(advice: Str) -> Text {
  advice.strip_prefix("I can always see the interpreter and captions. ")
    else panic("the advice begins otherwise")
}

// The limits that the guide's advice names for one situation, such as "The speaker is too small".
pub fn limits_named(advice: Str, when: Situation) -> List<Text> {
  sentences = advice.replace(" and in ", ", in ").split('.').list()
  sentences
    .filter(sentence => "{sentence},".contains(" in {when.label},"))
    .map(sentence => Text(sentence.cut_text(" in ").0.trim()))
}
