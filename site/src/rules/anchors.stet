// The anchors are the three places that nothing may cover: the interpreter, the captions, and the
// place where a second interpreter appears. They're chosen before the meeting starts, and without
// looking at it, which is what keeps them steady.
import json { Json }
import ./active_interpreter
import ./geometry { Extent, Rect }
import ./making_way

// This is far more than her sliders can ask for, and small enough that packing two can't overflow.
const largest_signer = Extent { width: 100_000, height: 100_000 }

pub data Minimums { interpreter: Extent, captions: Extent }
  where interpreter.width > 0
    and interpreter.height > 0
    and captions.width > 0
    and captions.height > 0

pub data Anchors { interpreter: Rect, captions: Rect, partner: Rect }
pub Anchors is Json

pub fn Anchors.is_sound(self, screen: Extent, least: Minimums) -> Bool {
  // "Impossible" means that no anchors are sound, so this has to ask for her rules and no more.
  claim result
    == (has_room(@interpreter, screen, least.interpreter)
      and has_room(@partner, screen, least.interpreter)
      and has_room(@captions, screen, least.captions)
      and not (overlap(@interpreter, @partner)
        or overlap(@interpreter, @captions)
        or overlap(@partner, @captions)))

  is_on_screen = @interpreter.is_on(screen) and @captions.is_on(screen) and @partner.is_on(screen)
  is_large_enough = @interpreter.extent().holds(least.interpreter)
    and @partner.extent().holds(least.interpreter)
    and @captions.extent().holds(least.captions)
  is_uncovered = @interpreter.is_apart_from(@captions)
    and @interpreter.is_apart_from(@partner)
    and @captions.is_apart_from(@partner)

  is_on_screen and is_large_enough and is_uncovered
}

// Places the anchors as near to where they were drawn as the minimums allow. Unless they fit as
// they are, that takes up to three steps.
// 1. `pack` finds whether they can fit at all.
// 2. The active interpreter keeps all that she drew, and making_way.stet fits the other two around.
// 3. Failing that, active_interpreter.stet finds the next best place, and they fit around that.
pub fn place(drawn: Anchors, screen: Extent, least: Minimums) -> Anchors? {
  require largest_signer.holds(least.interpreter)
  claim never panics
  claim terminates

  claim if result is some(anchors) { anchors.is_sound(screen, least) }
  claim if drawn.is_sound(screen, least) { result == drawn }

  // "Impossible" is never said when some arrangement would have worked.
  claim if result is none {
    every other: Anchors { not other.is_sound(screen, least) }
  }

  claim if result is some(anchors) { puts_interpreter_first(anchors, drawn, screen, least) }
  claim if result is some(anchors) { making_way.disturbs_least(anchors, drawn, screen, least) }

  if drawn.is_sound(screen, least) { return drawn }

  packed = try pack(screen, least)
  home = drawn.interpreter.kept_on(screen, least.interpreter)
  if making_way.place_others(home, drawn, screen, least) is some(anchors) { return anchors }

  next_best = active_interpreter.best_place(home, drawn, screen, least, packed)
  making_way.place_others(next_best, drawn, screen, least)
}

// Packs the anchors into a corner at their minimum sizes. A straight cut can always part one of
// three rectangles from the other two, and two are alike, so if they fit at all, they fit in one
// of four ways.
pub fn pack(screen: Extent, least: Minimums) -> Anchors? {
  claim if result is some(anchors) { anchors.is_sound(screen, least) }
  claim if result is none {
    every other: Anchors { not other.is_sound(screen, least) }
  }

  (signer, text) = (least.interpreter, least.captions)
  (width, height) = (signer.width, signer.height)
  interpreter = signer.at(0, 0)
  packings = [
    // The two interpreters side by side, with the captions below or beside them.
    Anchors { interpreter, partner: signer.at(width, 0), captions: text.at(0, height) },
    Anchors { interpreter, partner: signer.at(width, 0), captions: text.at(2 * width, 0) },
    // One above the other, with the captions beside or below them.
    Anchors { interpreter, partner: signer.at(0, height), captions: text.at(width, 0) },
    Anchors { interpreter, partner: signer.at(0, height), captions: text.at(0, 2 * height) },
  ]
  packings.first_where(packing => packing.is_sound(screen, least))
}

// The rest of this file is only for the claims.

// The interpreter has all that she drew, grown to her minimum, if the others can fit around that.
// Failing that, no layout would move the interpreter less, or as little and leave them larger.
spec fn puts_interpreter_first(
  placed: Anchors,
  drawn: Anchors,
  screen: Extent,
  least: Minimums,
) -> Bool {
  home = drawn.interpreter.kept_on(screen, least.interpreter)
  every rival: Anchors {
    if rival.is_sound(screen, least) {
      (rival.interpreter != home or placed.interpreter == home)
        and active_interpreter.is_as_close(placed.interpreter, rival.interpreter, home)
    }
  }
}

spec fn has_room(rect: Rect, screen: Extent, least: Extent) -> Bool {
  rect.x >= 0
    and rect.y >= 0
    and least.width <= rect.width <= screen.width - rect.x
    and least.height <= rect.height <= screen.height - rect.y
}

spec fn overlap(a: Rect, b: Rect) -> Bool {
  max(a.x, b.x) < min(a.x + a.width, b.x + b.width)
    and max(a.y, b.y) < min(a.y + a.height, b.y + b.height)
}
