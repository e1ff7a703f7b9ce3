// Sizes and rectangles, in the pixels of the meeting's window.
import json { Json }

// This is far more than any screen has, and small enough that no sum of them overflows.
type Pixels = Int where -1_000_000 <= it <= 1_000_000

pub data Extent { width: Pixels, height: Pixels }

pub fn Extent.holds(self, other: Extent) -> Bool {
  @width >= other.width and @height >= other.height
}

pub fn Extent.is_tall(self) -> Bool { @height > @width }

pub fn Extent.area(self) -> Int { Int(@width) * @height }

pub fn Extent.at(self, x: Int, y: Int) -> Rect { Rect { x, y, width: @width, height: @height } }

pub fn Extent.centered_in(self, outer: Rect) -> Rect {
  @at(outer.center_x() - @width / 2, outer.center_y() - @height / 2)
}

pub fn Extent.label(self) -> Text { "{@width} × {@height}" }

pub data Rect { x: Pixels, y: Pixels, width: Pixels, height: Pixels }
pub Rect is Json

pub fn Rect.new(x: Int, y: Int, width: Int, height: Int) -> Rect { Rect { x, y, width, height } }

pub fn Rect.right(self) -> Int { @x + @width }
pub fn Rect.bottom(self) -> Int { @y + @height }
pub fn Rect.center_x(self) -> Int { @x + @width / 2 }
pub fn Rect.center_y(self) -> Int { @y + @height / 2 }
pub fn Rect.extent(self) -> Extent { Extent { width: @width, height: @height } }

// Rectangles that only touch along an edge are apart.
pub fn Rect.is_apart_from(self, other: Rect) -> Bool {
  @right() <= other.x or other.right() <= @x or @bottom() <= other.y or other.bottom() <= @y
}

pub fn Rect.is_inside(self, outer: Rect) -> Bool {
  outer.x <= @x and @right() <= outer.right() and outer.y <= @y and @bottom() <= outer.bottom()
}

// How far it sticks out of `outer`, over all four sides.
pub fn Rect.overhang(self, outer: Rect) -> Int {
  max(outer.x - @x, 0)
    + max(@right() - outer.right(), 0)
    + max(outer.y - @y, 0)
    + max(@bottom() - outer.bottom(), 0)
}

pub fn Rect.is_on(self, screen: Extent) -> Bool { @is_inside(screen.at(0, 0)) }

// The nearest rectangle that's on the screen, grown to `least` if the screen has room for that.
pub fn Rect.kept_on(self, screen: Extent, least: Extent) -> Rect {
  claim result.is_on(screen)
  claim if screen.holds(least) { result.extent().holds(least) }
  claim if @is_on(screen) and @extent().holds(least) { result == self }

  width = min(max(@width, least.width), screen.width)
  height = min(max(@height, least.height), screen.height)
  Rect(@x.clamp(0, screen.width - width), @y.clamp(0, screen.height - height), width, height)
}

// Each cut returns the left part and then the right, or the upper and then the lower.
pub fn Rect.cut_left(self, width: Int) -> (Rect, Rect) {
  cut = width.clamp(0, @width)
  (Rect { ..self, width: cut }, Rect { ..self, x: @x + cut, width: @width - cut })
}

pub fn Rect.cut_top(self, height: Int) -> (Rect, Rect) {
  cut = height.clamp(0, @height)
  (Rect { ..self, height: cut }, Rect { ..self, y: @y + cut, height: @height - cut })
}

pub fn Rect.cut_bottom(self, height: Int) -> (Rect, Rect) { @cut_top(@height - height) }

spec fn has_pixel(rect: Rect, x: Int, y: Int) -> Bool {
  rect.x <= x < rect.x + rect.width and rect.y <= y < rect.y + rect.height
}

// Every claim about covering rests on "apart" and "inside", so this ties those words to pixels.
pub proof fn words_match_pixels(a: Rect, b: Rect, x: Int, y: Int) {
  claim if a.is_apart_from(b) { not (has_pixel(a, x, y) and has_pixel(b, x, y)) }
  claim if a.is_inside(b) and has_pixel(a, x, y) { has_pixel(b, x, y) }
}

// Nor do those words ask too much, which would have a screen called impossible that isn't.
pub proof fn words_ask_no_more(a: Rect, b: Rect) {
  require a.width > 0 and a.height > 0 and b.width > 0 and b.height > 0

  spec (x, y) = (max(a.x, b.x), max(a.y, b.y))
  claim a.is_apart_from(b) or (has_pixel(a, x, y) and has_pixel(b, x, y))
  claim a.is_inside(b)
    == (has_pixel(b, a.x, a.y) and has_pixel(b, a.x + a.width - 1, a.y + a.height - 1))
}
