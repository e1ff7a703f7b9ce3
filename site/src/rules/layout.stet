// What's on the screen at one moment of a meeting. The page's promises are claimed here.
import ./anchors { Anchors }
import ./arrangement { Arrangement }
import ./blocks { Block }
import ./geometry { Extent, Rect }
import ./margin
import ./meeting { Interpreter, Meeting }
import ./needs { Needs }
import ./seating { Seating }
import ./space

// `rect` is the whole block. What `picture` leaves of it is the quiet margin.
pub data Signer { interpreter: Interpreter, rect: Rect, picture: Rect }

fn Signer.new(interpreter: Interpreter, rect: Rect, wanted: Needs) -> Signer {
  Signer { interpreter, rect, picture: margin.picture_in(rect, wanted) }
}

// The blocks that share what the anchors leave. One is none if there's no room for it.
pub data Shared { slides: Rect? = none, speaker: Rect? = none, gallery: Rect? = none }

fn Shared.place_of(self, block: Block) -> Rect? {
  match block {
    :slides => @slides
    :speaker => @speaker
    :gallery => @gallery
    else => none
  }
}

pub data Layout {
  signer: Signer,
  partner: Signer?,
  captions: Rect,
  shared: Shared,
  seating: Seating,
}

pub fn Layout.place_of(self, block: Block) -> Rect? {
  match block {
    :interpreter => @signer.rect
    :captions => @captions
    :partner => @partner?.rect
    else => @shared.place_of(block)
  }
}

// What's seen of a block, which for an interpreter leaves out the quiet margin.
pub fn Layout.picture_of(self, block: Block) -> Rect? {
  match block {
    :interpreter => @signer.picture
    :partner => @partner?.picture
    else => @place_of(block)
  }
}

// For a preview, in which the interpreter's picture and the captions are as small as she allows.
pub fn Layout.at_minimums(self, wanted: Needs) -> Layout {
  claim shrinks_in_place(@signer.picture, result.signer.picture, wanted.least(:interpreter))
  claim shrinks_in_place(@captions, result.captions, wanted.least(:captions))
  claim result == Layout {
    ..self,
    signer: Signer { ..@signer, picture: result.signer.picture },
    captions: result.captions,
  }

  var shown = self
  shown.signer.picture = wanted.least(:interpreter).centered_in(@signer.picture)
  shown.captions = wanted.least(:captions).centered_in(@captions)
  shown
}

// A tile that stays within its old place stays uncovered.
spec fn shrinks_in_place(before: Rect, after: Rect, least: Extent) -> Bool {
  after.extent() == least and (after.is_inside(before) or not before.extent().holds(least))
}

// Returns none if her minimums are impossible on this screen.
pub fn lay_out(plan: Arrangement, wanted: Needs, now: Meeting) -> Layout? {
  claim never panics
  claim terminates

  spec screen = plan.screen()
  spec placed = anchors.place(plan.anchors, screen, wanted.minimums())
  claim if result is none {
    every other: Anchors { not other.is_sound(screen, wanted.minimums()) }
  }

  claim if result is some(layout) { is_large_enough(layout, screen, wanted) }
  claim if result is some(layout) { is_uncovered(layout) }
  claim if result is some(layout) { has_margins(layout, wanted) }
  claim if result is some(layout) { shows_interpreters(layout, now) }
  claim if result is some(layout) { accounts_for_everyone(layout.seating, now) }
  claim if result is some(layout) { shows_all_who_fit(layout, wanted, now) }
  claim if result is some(layout) { is_shared_fairly(layout.shared, screen, wanted) }
  claim if result is some(layout) {
    follows_priorities(layout.shared, plan, wanted, now.is_sharing, anchors_of(layout))
  }

  // If the anchors work as she drew them, that's where they are.
  claim if plan.anchors.is_sound(screen, wanted.minimums()) { placed == plan.anchors }
  claim if result?.partner is some(partner) { partner.rect == placed?.partner }

  // `placed` doesn't depend on the meeting, so nothing that happens there moves these two.
  claim result?.signer.rect == placed?.interpreter and result?.captions == placed?.captions

  fixed = try anchors.place(plan.anchors, plan.screen(), wanted.minimums())
  var taken: List<Rect> = [fixed.interpreter, fixed.captions]
  var partner: Signer? = none
  if now.handover != :solo {
    partner = Signer(now.signer.partner(), fixed.partner, wanted)
    taken.push(fixed.partner)
  }

  shared = share_out(plan, wanted, now.is_sharing, taken)
  Layout {
    signer: Signer(now.signer, fixed.interpreter, wanted),
    partner,
    captions: fixed.captions,
    shared,
    seating: seating.seat(now.present, shared.speaker, shared.gallery, wanted.least(:gallery)),
  }
}

// The margin makes no layout impossible, moves and resizes no block, and changes nobody's seat.
pub proof fn margin_moves_nothing(plan: Arrangement, wanted: Needs, other: Needs, now: Meeting) {
  require other == Needs { ..wanted, quiet_margin: other.quiet_margin }
  claim if lay_out(plan, wanted, now) returns first and lay_out(plan, other, now) returns second {
    (first is none) == (second is none)
      and first?.seating == second?.seating
      and every block: Block { first?.place_of(block) == second?.place_of(block) }
  }
}

// A block that's smaller than she drew it can't grow on any side without running into another. The
// captions also stay off the second interpreter's place between handovers.
pub proof fn no_block_could_grow(
  plan: Arrangement,
  wanted: Needs,
  now: Meeting,
  block: Block,
  larger: Rect,
) {
  require block != :interpreter
  require space.is_no_larger(larger, plan.drawn(block, now.is_sharing), wanted.least(block))
  claim if lay_out(plan, wanted, now) returns some(shown)
      and has_room_for(larger, block, shown, plan, wanted) {
    shown.place_of(block) == larger
  }

  // The larger place would have been open to it when it chose, and is less disturbing.
  if lay_out(plan, wanted, now) returns some(shown)
      and has_room_for(larger, block, shown, plan, wanted)
      and shown.place_of(block) is some(rect)
      and anchors.place(plan.anchors, plan.screen(), wanted.minimums()) is some(fixed) {
    prove block == :captions or misses(shown.place_of(:captions), larger)
    prove block == :partner or misses(shown.place_of(:partner), larger)
    prove misses(shown.place_of(:interpreter), larger)
    if block == :captions {
      prove Anchors { ..fixed, captions: larger }.is_sound(plan.screen(), wanted.minimums())
    } else if block == :partner {
      prove Anchors { ..fixed, partner: larger }.is_sound(plan.screen(), wanted.minimums())
    } else if wanted.priorities.find(block) is some(rank) {
      prove every anchor in anchors_of(shown) { larger.is_apart_from(anchor) }
      prove every other in wanted.priorities[..rank] {
        misses(shown.shared.place_of(other), larger)
      }

      prove is_shown_at(larger, plan.screen(), wanted.least(block))
      prove had_its_pick(
        shown.shared,
        block,
        wanted.priorities[..rank],
        plan,
        wanted,
        now.is_sharing,
        anchors_of(shown),
      )
    }

    spec wish = plan.drawn(block, now.is_sharing)
    prove rect.extent().holds(wanted.least(block))
    prove space.disturbance(wish, rect) <= space.disturbance(wish, larger)
  }
}

// `larger` takes in the block's place, and is on no other's.
spec fn has_room_for(
  larger: Rect,
  block: Block,
  shown: Layout,
  plan: Arrangement,
  wanted: Needs,
) -> Bool {
  partner = anchors.place(plan.anchors, plan.screen(), wanted.minimums())?.partner
  shown.place_of(block) is some(rect)
    and rect.is_inside(larger)
    and larger.is_on(plan.screen())
    and (every other: Block { other == block or misses(shown.place_of(other), larger) })
    and (block != :captions or misses(partner, larger))
}

// Each block, in order of priority, takes the free place that disturbs it least.
fn share_out(plan: Arrangement, wanted: Needs, is_sharing: Bool, anchored: [Rect]) -> Shared {
  claim avoids(result, anchored) and is_shared_fairly(result, plan.screen(), wanted)
  claim follows_priorities(result, plan, wanted, is_sharing, anchored)

  var shared = Shared {}, taken: List<Rect> = anchored
  for block in wanted.priorities {
    // Whatever has been placed is in `taken`, so later blocks avoid it.
    invariant is_among(shared.slides, taken)
      and is_among(shared.speaker, taken)
      and is_among(shared.gallery, taken)

    if block == :slides and not is_sharing { continue }

    wish = plan.drawn(block, is_sharing)
    rect = space.nearest_free(wish, wanted.least(block), plan.screen(), taken) else continue
    taken.push(rect)
    match block {
      :slides => shared.slides = rect
      :speaker => shared.speaker = rect
      else => shared.gallery = rect
    }
  }

  shared
}

// A block gives way only to the anchors and to the blocks that she put before it. If those leave
// it where she drew it, it's there, and if they leave it any room at all, it's shown in the least
// disturbing place that there is.
spec fn follows_priorities(
  shared: Shared,
  plan: Arrangement,
  wanted: Needs,
  is_sharing: Bool,
  anchored: [Rect],
) -> Bool {
  every rank, block in wanted.priorities {
    had_its_pick(shared, block, wanted.priorities[..rank], plan, wanted, is_sharing, anchored)
  }
}

spec fn had_its_pick(
  shared: Shared,
  block: Block,
  ahead: [Block],
  plan: Arrangement,
  wanted: Needs,
  is_sharing: Bool,
  anchored: [Rect],
) -> Bool {
  (tile, wish) = (shared.place_of(block), plan.drawn(block, is_sharing))
  if block == :slides and not is_sharing { return tile is none }

  every rect: Rect {
    if is_shown_at(rect, plan.screen(), wanted.least(block))
        and (every anchor in anchored { rect.is_apart_from(anchor) })
        and (every other in ahead { misses(shared.place_of(other), rect) }) {
      tile is some(place)
        and (rect != wish or place == wish)
        and space.is_no_larger(place, wish, wanted.least(block))
        and space.disturbance(wish, place) <= space.disturbance(wish, rect)
    }
  }
}

spec fn anchors_of(layout: Layout) -> [Rect] {
  partner = layout.partner else return [layout.signer.rect, layout.captions]
  [layout.signer.rect, layout.captions, partner.rect]
}

spec fn avoids(shared: Shared, anchored: [Rect]) -> Bool {
  every rect in anchored {
    misses(shared.slides, rect) and misses(shared.speaker, rect) and misses(shared.gallery, rect)
  }
}

spec fn is_among(tile: Rect?, taken: [Rect]) -> Bool {
  if tile is some(rect) { taken.has(rect) } else { true }
}

// The slides, the speaker and the gallery keep their own minimums, and stay off each other.
spec fn is_shared_fairly(shared: Shared, screen: Extent, wanted: Needs) -> Bool {
  is_absent_or_fits(shared.slides, screen, wanted.least(:slides), shared.speaker)
    and is_absent_or_fits(shared.speaker, screen, wanted.least(:speaker), shared.gallery)
    and is_absent_or_fits(shared.gallery, screen, wanted.least(:gallery), shared.slides)
}

spec fn is_absent_or_fits(tile: Rect?, screen: Extent, least: Extent, neighbor: Rect?) -> Bool {
  rect = tile else return true
  is_shown_at(rect, screen, least) and misses(neighbor, rect)
}

spec fn misses(tile: Rect?, rect: Rect) -> Bool {
  if tile is some(other) { other.is_apart_from(rect) } else { true }
}

spec fn is_large_enough(layout: Layout, screen: Extent, wanted: Needs) -> Bool {
  is_shown_whole(layout.signer, screen, wanted)
    and is_shown_at(layout.captions, screen, wanted.least(:captions))
    and if layout.partner is some(partner) { is_shown_whole(partner, screen, wanted) } else { true }
}

// It's the picture that has to meet her minimum, and not just the block round it.
spec fn is_shown_whole(signer: Signer, screen: Extent, wanted: Needs) -> Bool {
  is_shown_at(signer.rect, screen, wanted.least(:interpreter))
    and is_shown_at(signer.picture, screen, wanted.least(:interpreter))
    and signer.picture.is_inside(signer.rect)
}

spec fn has_margins(layout: Layout, wanted: Needs) -> Bool {
  margin.is_kept(layout.signer.rect, layout.signer.picture, wanted)
    and if layout.partner is some(partner) {
      margin.is_kept(partner.rect, partner.picture, wanted)
    } else {
      true
    }
}

spec fn is_shown_at(rect: Rect, screen: Extent, least: Extent) -> Bool {
  rect.is_on(screen) and rect.width >= least.width and rect.height >= least.height
}

// This is about the interpreters' whole blocks, so nothing is in their margins either.
spec fn is_uncovered(layout: Layout) -> Bool {
  is_clear(layout, layout.signer.rect)
    and is_clear(layout, layout.captions)
    and layout.signer.rect.is_apart_from(layout.captions)
    and misses(layout.partner?.rect, layout.signer.rect)
    and misses(layout.partner?.rect, layout.captions)
    and if layout.partner is some(partner) { is_clear(layout, partner.rect) } else { true }
}

// No slide, face or counter is on any part of `rect`.
spec fn is_clear(layout: Layout, rect: Rect) -> Bool {
  misses(layout.shared.slides, rect)
    and misses(layout.seating.counter, rect)
    and every face in layout.seating.faces { face.rect.is_apart_from(rect) }
}

spec fn shows_interpreters(layout: Layout, now: Meeting) -> Bool {
  layout.signer.interpreter == now.signer
    and (layout.partner is none) == (now.handover == :solo)
    and (now.handover == :solo or every interpreter: Interpreter {
      interpreter == layout.signer.interpreter or layout.partner?.interpreter == interpreter
    })
}

spec fn accounts_for_everyone(seated: Seating, now: Meeting) -> Bool {
  seated.faces.map(face => face.person) + seated.overflow == now.present
}

// Nobody is only counted while there's a place for everyone, and whoever is called shown can be
// seen: their face is large enough, and nothing is on it.
spec fn shows_all_who_fit(layout: Layout, wanted: Needs, now: Meeting) -> Bool {
  (seated, blocks, least) = (layout.seating, layout.shared, wanted.least(:gallery))
  seated.overflow.is_empty()
      == (now.present.size <= seating.places(blocks.speaker, blocks.gallery, least))
    and seated.hides_nobody()
    and every face in seated.faces {
      misses(blocks.slides, face.rect)
        and (face.rect == blocks.speaker
          or (seating.is_within(face.rect, blocks.gallery) and face.rect.extent().holds(least)))
    }
}
