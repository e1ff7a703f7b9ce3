// What each of `lay_out`'s claims means, in the order that it makes them. None of this is run.
import ./anchors { Anchors }
import ./arrangement { Arrangement }
import ./blocks { Block }
import ./content { Content }
import ./geometry { Extent, Rect }
import ./layout { Layout, Signer }
import ./margin
import ./meeting { Interpreter, Meeting }
import ./needs { Needs }
import ./seating { Seating }
import ./space

// This is about the interpreters' whole blocks, so nothing is in their margins either.
pub spec fn is_uncovered(layout: Layout) -> Bool {
  is_clear(layout, layout.signer.rect)
    and is_clear(layout, layout.captions)
    and layout.signer.rect.is_apart_from(layout.captions)
    and misses(layout.partner?.rect, layout.signer.rect)
    and misses(layout.partner?.rect, layout.captions)
    and if layout.partner is some(partner) { is_clear(layout, partner.rect) } else { true }
}

// No slide, face or counter is on any part of `rect`.
spec fn is_clear(layout: Layout, rect: Rect) -> Bool {
  misses(layout.content.slides, rect)
    and misses(layout.seating.counter, rect)
    and every face in layout.seating.faces { face.rect.is_apart_from(rect) }
}

pub spec fn is_large_enough(layout: Layout, screen: Extent, wanted: Needs) -> Bool {
  is_shown_whole(layout.signer, screen, wanted)
    and is_shown_at(layout.captions, screen, wanted.least(:captions))
    and if layout.partner is some(partner) { is_shown_whole(partner, screen, wanted) } else { true }
}

// It's the picture that has to meet her minimum, and not just the block round it.
spec fn is_shown_whole(signer: Signer, screen: Extent, wanted: Needs) -> Bool {
  is_shown_at(signer.rect, screen, wanted.least(:interpreter))
    and is_shown_at(signer.picture, screen, wanted.least(:interpreter))
    and signer.picture.is_inside(signer.rect)
}

pub spec fn shows_interpreters(layout: Layout, now: Meeting) -> Bool {
  layout.signer.interpreter == now.signer
    and (layout.partner is none) == (now.handover == :solo)
    and (now.handover == :solo or every interpreter: Interpreter {
      interpreter == layout.signer.interpreter or layout.partner?.interpreter == interpreter
    })
}

pub spec fn accounts_for_everyone(seated: Seating, now: Meeting) -> Bool {
  seated.faces.map(face => face.person) + seated.overflow == now.present
}

// Nobody is only counted while there's a place for everyone, and whoever is called shown can be
// seen: their face is large enough, and nothing is on it.
pub spec fn shows_all_who_fit(layout: Layout, wanted: Needs, now: Meeting) -> Bool {
  (seated, blocks, least) = (layout.seating, layout.content, wanted.least(:gallery))
  seated.overflow.is_empty()
      == (now.present.size <= seating.places(blocks.speaker, blocks.gallery, least))
    and seated.hides_nobody()
    and every face in seated.faces {
      misses(blocks.slides, face.rect)
        and (face.rect == blocks.speaker
          or (seating.is_within(face.rect, blocks.gallery) and face.rect.extent().holds(least)))
    }
}

// It's laid out with just these anchors, or else there are neither.
pub spec fn has_anchors(laid_out: Layout?, placed: Anchors?) -> Bool {
  laid_out?.signer.rect == placed?.interpreter
    and laid_out?.captions == placed?.captions
    and if laid_out?.partner is some(partner) { partner.rect == placed?.partner } else { true }
}

pub spec fn has_margins(layout: Layout, wanted: Needs) -> Bool {
  margin.is_kept(layout.signer.rect, layout.signer.picture, wanted)
    and if layout.partner is some(partner) {
      margin.is_kept(partner.rect, partner.picture, wanted)
    } else {
      true
    }
}

// The slides, the speaker and the gallery keep their own minimums, and stay off each other.
pub spec fn content_fits(placed: Content, screen: Extent, wanted: Needs) -> Bool {
  is_absent_or_fits(placed.slides, screen, wanted.least(:slides), placed.speaker)
    and is_absent_or_fits(placed.speaker, screen, wanted.least(:speaker), placed.gallery)
    and is_absent_or_fits(placed.gallery, screen, wanted.least(:gallery), placed.slides)
}

spec fn is_absent_or_fits(tile: Rect?, screen: Extent, least: Extent, neighbor: Rect?) -> Bool {
  rect = tile else return true
  is_shown_at(rect, screen, least) and misses(neighbor, rect)
}

// A block gives way only to the anchors and to the blocks that she put before it. If those leave
// it where she drew it, it's there, and if they leave it any room at all, it's shown in the least
// disturbing place that there is.
pub spec fn follows_priorities(
  placed: Content,
  plan: Arrangement,
  wanted: Needs,
  is_sharing: Bool,
  anchored: [Rect],
) -> Bool {
  every rank, block in wanted.priorities {
    if block == :slides and not is_sharing {
      placed.slides is none
    } else {
      (wish, least) = (plan.drawn(block, is_sharing), wanted.least(block))
      every rival: Rect {
        if is_shown_at(rival, plan.screen(), least)
            and is_left_free(rival, anchored, placed, wanted.priorities[..rank]) {
          is_as_good(placed.place_of(block), rival, wish, least)
        }
      }
    }
  }
}

// Neither the anchors nor the blocks that are `ahead` have any part of `rect`.
pub spec fn is_left_free(rect: Rect, anchored: [Rect], placed: Content, ahead: [Block]) -> Bool {
  (every anchor in anchored { rect.is_apart_from(anchor) })
    and every block in ahead { misses(placed.place_of(block), rect) }
}

// A block that she drew at `wish` is shown, and is no worse off than it would be at `rival`.
pub spec fn is_as_good(tile: Rect?, rival: Rect, wish: Rect, least: Extent) -> Bool {
  tile is some(place)
    and (rival != wish or place == wish)
    and space.is_no_larger(place, wish, least)
    and space.disturbance(wish, place) <= space.disturbance(wish, rival)
}

pub spec fn anchors_of(layout: Layout) -> [Rect] {
  partner = layout.partner else return [layout.signer.rect, layout.captions]
  [layout.signer.rect, layout.captions, partner.rect]
}

pub spec fn is_shown_at(rect: Rect, screen: Extent, least: Extent) -> Bool {
  rect.is_on(screen) and rect.width >= least.width and rect.height >= least.height
}

pub spec fn misses(tile: Rect?, rect: Rect) -> Bool {
  if tile is some(other) { other.is_apart_from(rect) } else { true }
}
