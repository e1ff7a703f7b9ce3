// The notes under Arrange's stage, which tell her what isn't shown as she asked.
import ./arrangement { Arrangement }
import ./blocks { Block }
import ./geometry { Extent, Rect }
import ./layout { Layout }
import ./margin
import ./needs { Needs }
import ./situation { Situation }

// A note for each block that isn't shown as she drew it, unless a warning says the same.
pub fn on_blocks(shown: Layout, when: Situation, plan: Arrangement, wanted: Needs) -> List<Text> {
  Block.all.filter(block => when.has(block)).filter_map(block => {
    place = shown.place_of(block) else return no_room(block, shown)
    drawn = plan.drawn(block, when.is_sharing)
    if place == drawn { return none }

    "{block.label}: {what_changed(block, drawn, place, wanted.least(block))}."
  })
}

// A note for each interpreter whose block has no room for all of the margin that she'd like.
pub fn on_margins(shown: Layout, wanted: Needs) -> List<Text> {
  [Block.interpreter, Block.partner].filter_map(block => {
    if not margin.is_narrowed(try shown.place_of(block), try shown.picture_of(block), wanted) {
      return none
    }

    "{block.label}: margin narrowed to keep your minimum."
  })
}

// Slides or a speaker that aren't shown at all are a limit, which has a warning and needs no note.
fn no_room(block: Block, shown: Layout) -> Text? {
  match block {
    :speaker if shown.content.gallery is not none =>
      "Speaker: no room, so they come first in the gallery."
    :gallery => "Gallery: no room, so they're in the overflow count."
    else => none
  }
}

fn what_changed(block: Block, drawn: Rect, place: Rect, least: Extent) -> Text {
  size = place.extent()
  if size == drawn.extent() { return "moved to {purpose(block)}" }

  moved = if is_resized_in_place(drawn, place) { "" } else { "moved, and " }
  if not drawn.extent().holds(least) { return "{moved}set to {size.label()} to meet your minimum" }

  "{moved}trimmed to {size.label()} to {purpose(block)}"
}

table purpose(block: Block) -> Str {
  :interpreter => "leave room for captions and a handover"
  else         => "make room"
}

// Both across and down, the block either lies within what she drew or covers it.
fn is_resized_in_place(drawn: Rect, place: Rect) -> Bool {
  nests(place.x, place.right(), drawn.x, drawn.right())
    and nests(place.y, place.bottom(), drawn.y, drawn.bottom())
}

fn nests(start: Int, end: Int, other_start: Int, other_end: Int) -> Bool {
  (start >= other_start and end <= other_end) or (start <= other_start and end >= other_end)
}
