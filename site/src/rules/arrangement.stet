// Where she has drawn each block on one screen. These are wishes: they may overlap or be too small,
// and layout.stet works out what's really shown.
import json { Json }
import ./anchors { Anchors }
import ./blocks { Block }
import ./geometry { Extent, Rect }

pub const min_side = 300
pub const max_side = 4000

pub type ScreenSide = Int where min_side <= it <= max_side

pub data People { speaker: Rect, gallery: Rect }
pub People is Json

// The anchors are drawn once, but people can sit differently while slides are shared.
pub data Arrangement {
  width: ScreenSide,
  height: ScreenSide,
  anchors: Anchors,
  slides: Rect,
  talking: People,
  sharing: People,
}

pub Arrangement is Json

pub fn Arrangement.screen(self) -> Extent { Extent { width: @width, height: @height } }

pub fn Arrangement.drawn(self, block: Block, is_sharing: Bool) -> Rect {
  people = if is_sharing { @sharing } else { @talking }
  match block {
    :interpreter => @anchors.interpreter
    :captions => @anchors.captions
    :partner => @anchors.partner
    :slides => @slides
    :speaker => people.speaker
    :gallery => people.gallery
  }
}

pub fn Arrangement.draw(edit self, block: Block, is_sharing: Bool, rect: Rect) {
  // It moves that block alone. Only the speaker and the gallery have a place for each situation.
  claim every other: Block {
    every while_sharing: Bool {
      @drawn(other, while_sharing)
        == if other == block and (while_sharing == is_sharing or block is not :speaker | :gallery) {
          rect
        } else {
          old @drawn(other, while_sharing)
        }
    }
  }

  claim @screen() == old @screen()

  edit people = if is_sharing { @sharing } else { @talking }
  match block {
    :interpreter => @anchors.interpreter = rect
    :captions => @anchors.captions = rect
    :partner => @anchors.partner = rect
    :slides => @slides = rect
    :speaker => people.speaker = rect
    :gallery => people.gallery = rect
  }
}

pub fn Arrangement.mirrored(self) -> Arrangement {
  @map_blocks(rect => Rect { ..rect, x: @width - rect.right() })
}

// It's the edges that are scaled, so blocks that touched still do after rounding.
pub fn Arrangement.resized(self, width: ScreenSide, height: ScreenSide) -> Arrangement {
  scaled = @map_blocks(rect => {
    (x, y) = (rect.x * width / @width, rect.y * height / @height)
    Rect(x, y, rect.right() * width / @width - x, rect.bottom() * height / @height - y)
  })

  Arrangement { ..scaled, width, height }
}

fn Arrangement.map_blocks(self, change: fn(Rect) -> Rect) -> Arrangement {
  var changed = self
  for block in Block.all {
    for is_sharing in [false, true] {
      changed.draw(block, is_sharing, change(@drawn(block, is_sharing)))
    }
  }

  changed
}

// Trying a larger window costs her nothing: going back gives just what she drew.
pub proof fn resizing_comes_back(plan: Arrangement, width: ScreenSide, height: ScreenSide) {
  require width >= plan.width and height >= plan.height
  claim if plan.resized(width, height) returns larger
      and larger.resized(plan.width, plan.height) returns back {
    back == plan
  }
}
