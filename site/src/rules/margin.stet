// The quiet margin, which runs round the inside of each interpreter's block.
import ./geometry { Rect }
import ./needs { Needs }

// Where the interpreter's picture is drawn. Her minimum outranks the margin, which narrows if it
// has to.
pub fn picture_in(block: Rect, wanted: Needs) -> Rect {
  require block.extent().holds(wanted.least(:interpreter))
  claim is_kept(block, result, wanted)

  // A comfort never costs her the interpreter's hands, or takes room from another block.
  claim result.extent().holds(wanted.least(:interpreter)) and result.is_inside(block)
  claim if wanted.quiet_margin == 0 { result == block }

  least = wanted.least(:interpreter)
  beside = min(wanted.quiet_margin, (block.width - least.width) / 2)
  above = min(wanted.quiet_margin, (block.height - least.height) / 2)
  Rect(block.x + beside, block.y + above, block.width - 2 * beside, block.height - 2 * above)
}

pub fn is_narrowed(block: Rect, picture: Rect, wanted: Needs) -> Bool {
  min(picture.x - block.x, picture.y - block.y) < wanted.quiet_margin
}

pub spec fn is_kept(block: Rect, picture: Rect, wanted: Needs) -> Bool {
  (least, wish) = (wanted.least(:interpreter), wanted.quiet_margin)
  (left, right) = (picture.x - block.x, block.right() - picture.right())
  (top, bottom) = (picture.y - block.y, block.bottom() - picture.bottom())
  are_widest(left, right, picture.width - least.width, wish)
    and are_widest(top, bottom, picture.height - least.height, wish)
}

// Two opposite strips are equal. They're as wide as she'd like, unless the picture hasn't another
// pixel to spare for each.
spec fn are_widest(strip: Int, opposite: Int, spare: Int, wish: Int) -> Bool {
  strip == opposite and 0 <= strip <= wish and spare >= 0 and (strip == wish or spare < 2)
}
