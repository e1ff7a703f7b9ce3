// Where she has drawn each block on one screen. These are wishes: they may overlap or be too small,
// and layout.stet works out what's really shown.
import json { Json }
import ./anchors { Anchors }
import ./blocks { Block }
import ./geometry { Extent, Rect }

pub const min_side = 300
pub const max_side = 4000

pub type ScreenSide = Int where min_side <= it <= max_side

pub data People { speaker: Rect, gallery: Rect }
pub People is Json

// The anchors are drawn once, but people can sit differently while slides are shared.
pub data Arrangement {
  width: ScreenSide,
  height: ScreenSide,
  anchors: Anchors,
  slides: Rect,
  talking: People,
  sharing: People,
}

pub Arrangement is Json

pub fn Arrangement.screen(self) -> Extent { Extent { width: @width, height: @height } }

pub fn Arrangement.drawn(self, block: Block, is_sharing: Bool) -> Rect {
  people = if is_sharing { @sharing } else { @talking }
  match block {
    :interpreter => @anchors.interpreter
    :captions => @anchors.captions
    :partner => @anchors.partner
    :slides => @slides
    :speaker => people.speaker
    :gallery => people.gallery
  }
}

pub fn Arrangement.draw(edit self, block: Block, is_sharing: Bool, rect: Rect) {
  // It moves that block alone. Only the speaker and the gallery have a place for each situation.
  claim every other: Block {
    every while_sharing: Bool {
      @drawn(other, while_sharing)
        == if other == block and (while_sharing == is_sharing or block is not :speaker | :gallery) {
          rect
        } else {
          old @drawn(other, while_sharing)
        }
    }
  }

  claim @screen() == old @screen()

  edit people = if is_sharing { @sharing } else { @talking }
  match block {
    :interpreter => @anchors.interpreter = rect
    :captions => @anchors.captions = rect
    :partner => @anchors.partner = rect
    :slides => @slides = rect
    :speaker => people.speaker = rect
    :gallery => people.gallery = rect
  }
}

pub fn Arrangement.mirrored(self) -> Arrangement {
  @map_blocks(rect => Rect { ..rect, x: @width - rect.right() })
}

// It's the edges that are scaled, so blocks that touched still do after rounding.
pub fn Arrangement.resized(self, width: ScreenSide, height: ScreenSide) -> Arrangement {
  claim result.width == width and result.height == height
  claim every block: Block {
    every is_sharing: Bool {
      is_to_scale(@drawn(block, is_sharing), result.drawn(block, is_sharing), self, result)
    }
  }

  scaled = @map_blocks(rect => {
    (x, right) = (rescale(rect.x, @width, width), rescale(rect.right(), @width, width))
    (y, bottom) = (rescale(rect.y, @height, height), rescale(rect.bottom(), @height, height))
    Rect(x, y, right - x, bottom - y)
  })

  Arrangement { ..scaled, width, height }
}

// To the nearest pixel. Always rounding down would take one more with each change of size.
fn rescale(edge: Int, from: ScreenSide, to: ScreenSide) -> Int {
  claim is_nearest(edge, result, from, to)

  (2 * edge * to + from).floor_div(2 * from)
}

fn Arrangement.map_blocks(self, change: fn(Rect) -> Rect) -> Arrangement {
  var changed = self
  for block in Block.all {
    for is_sharing in [false, true] {
      changed.draw(block, is_sharing, change(@drawn(block, is_sharing)))
    }
  }

  changed
}

spec fn is_to_scale(before: Rect, after: Rect, from: Arrangement, to: Arrangement) -> Bool {
  is_nearest(before.x, after.x, from.width, to.width)
    and is_nearest(before.right(), after.right(), from.width, to.width)
    and is_nearest(before.y, after.y, from.height, to.height)
    and is_nearest(before.bottom(), after.bottom(), from.height, to.height)
}

// `after` is within half a pixel of `before * to / from`.
spec fn is_nearest(before: Int, after: Int, from: Int, to: Int) -> Bool {
  -from <= 2 * (after * from - before * to) <= from
}

// Trying a larger window costs her nothing: going back gives just what she drew.
pub proof fn resizing_comes_back(plan: Arrangement, width: ScreenSide, height: ScreenSide) {
  require width >= plan.width and height >= plan.height
  claim if plan.resized(width, height) returns larger
      and larger.resized(plan.width, plan.height) returns back {
    back == plan
  }

  if plan.resized(width, height) returns larger
      and larger.resized(plan.width, plan.height) returns back {
    prove every block: Block {
      every is_sharing: Bool {
        back.drawn(block, is_sharing) == plan.drawn(block, is_sharing)
      }
    } by {
      (first, second, third) = (
        plan.drawn(block, is_sharing),
        larger.drawn(block, is_sharing),
        back.drawn(block, is_sharing),
      )
      edge_comes_back(first.x, second.x, third.x, plan.width, width)
      edge_comes_back(first.right(), second.right(), third.right(), plan.width, width)
      edge_comes_back(first.y, second.y, third.y, plan.height, height)
      edge_comes_back(first.bottom(), second.bottom(), third.bottom(), plan.height, height)
    }
  }
}

proof fn edge_comes_back(edge: Int, there: Int, back: Int, small: Int, large: Int) {
  require 0 < small <= large
  require is_nearest(edge, there, small, large) and is_nearest(there, back, large, small)
  claim back == edge
}
