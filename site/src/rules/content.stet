// The content is the slides, the speaker and the gallery. It takes the room that the anchors leave.
import ./arrangement { Arrangement }
import ./blocks { Block }
import ./geometry { Rect }
import ./needs { Needs }
import ./promises { misses }
import ./space

// A block is none if there's no room for it, and so are slides that aren't being shared.
pub data Content { slides: Rect? = none, speaker: Rect? = none, gallery: Rect? = none }

pub fn Content.place_of(self, block: Block) -> Rect? {
  match block {
    :slides => @slides
    :speaker => @speaker
    :gallery => @gallery
    else => none
  }
}

// Each block, in order of priority, takes the free place that disturbs it least.
pub fn place(plan: Arrangement, wanted: Needs, is_sharing: Bool, anchored: [Rect]) -> Content {
  claim avoids(result, anchored) and promises.content_fits(result, plan.screen(), wanted)
  claim promises.follows_priorities(result, plan, wanted, is_sharing, anchored)

  var placed = Content {}, taken: List<Rect> = anchored
  for done, block in wanted.priorities {
    // Whatever has been placed is in `taken`, so later blocks avoid it.
    invariant is_among(placed.slides, taken)
      and is_among(placed.speaker, taken)
      and is_among(placed.gallery, taken)

    // Nothing else is, so a block that keeps clear of `taken` gives way to no more than it has to.
    invariant every later in wanted.priorities[done..] { placed.place_of(later) is none }
    invariant every rival: Rect {
      if promises.is_left_free(rival, anchored, placed, wanted.priorities[..done]) {
        every other in taken { rival.is_apart_from(other) }
      }
    }

    if block == :slides and not is_sharing { continue }

    wish = plan.drawn(block, is_sharing)
    rect = space.nearest_free(wish, wanted.least(block), plan.screen(), taken) else continue
    taken.push(rect)
    match block {
      :slides => placed.slides = rect
      :speaker => placed.speaker = rect
      else => placed.gallery = rect
    }
  }

  placed
}

spec fn avoids(placed: Content, anchored: [Rect]) -> Bool {
  every rect in anchored {
    misses(placed.slides, rect) and misses(placed.speaker, rect) and misses(placed.gallery, rect)
  }
}

spec fn is_among(tile: Rect?, taken: [Rect]) -> Bool {
  if tile is some(rect) { taken.has(rect) } else { true }
}
