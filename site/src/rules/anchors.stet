// The anchors are the three places that nothing may cover: the interpreter, the captions, and the
// spot where a second interpreter appears. They're chosen before the meeting starts, and without
// looking at it, which is what keeps them steady.
import json { Json }
import ./geometry { Extent, Rect }
import ./space

// This is far more than her sliders can ask for, and small enough that packing two can't overflow.
const largest_signer = Extent { width: 100_000, height: 100_000 }

pub data Minimums { interpreter: Extent, captions: Extent }
  where interpreter.width > 0
    and interpreter.height > 0
    and captions.width > 0
    and captions.height > 0

pub data Anchors { interpreter: Rect, captions: Rect, partner: Rect }
pub Anchors is Json

pub fn Anchors.is_sound(self, screen: Extent, least: Minimums) -> Bool {
  // "Impossible" means that no anchors are sound, so this has to ask for her rules and no more.
  claim result
    == (has_room(@interpreter, screen, least.interpreter)
      and has_room(@partner, screen, least.interpreter)
      and has_room(@captions, screen, least.captions)
      and not (overlap(@interpreter, @partner)
        or overlap(@interpreter, @captions)
        or overlap(@partner, @captions)))

  is_on_screen = @interpreter.is_on(screen) and @captions.is_on(screen) and @partner.is_on(screen)
  is_large_enough = @interpreter.extent().holds(least.interpreter)
    and @partner.extent().holds(least.interpreter)
    and @captions.extent().holds(least.captions)
  is_uncovered = @interpreter.is_apart_from(@captions)
    and @interpreter.is_apart_from(@partner)
    and @captions.is_apart_from(@partner)

  is_on_screen and is_large_enough and is_uncovered
}

spec fn has_room(rect: Rect, screen: Extent, least: Extent) -> Bool {
  rect.x >= 0
    and rect.y >= 0
    and least.width <= rect.width <= screen.width - rect.x
    and least.height <= rect.height <= screen.height - rect.y
}

spec fn overlap(a: Rect, b: Rect) -> Bool {
  max(a.x, b.x) < min(a.x + a.width, b.x + b.width)
    and max(a.y, b.y) < min(a.y + a.height, b.y + b.height)
}

// Places the anchors as near to where they were drawn as the minimums allow.
pub fn place(drawn: Anchors, screen: Extent, least: Minimums) -> Anchors? {
  require largest_signer.holds(least.interpreter)
  claim never panics
  claim terminates

  claim if result is some(anchors) { anchors.is_sound(screen, least) }
  claim if drawn.is_sound(screen, least) { result == drawn }

  // "Impossible" is never said when some arrangement would have worked.
  claim if result is none {
    every other: Anchors { not other.is_sound(screen, least) }
  }

  // The interpreter has all that she drew, grown to her minimum, if the others can fit around that.
  // Failing that, no layout would move the interpreter less, or as little and leave them larger.
  spec whole = drawn.interpreter.kept_on(screen, least.interpreter)
  claim every other: Anchors {
    if other.is_sound(screen, least) and result is some(anchors) {
      (other.interpreter != whole or anchors.interpreter == whole)
        and is_no_worse(anchors.interpreter, other.interpreter, whole)
    }
  }

  if drawn.is_sound(screen, least) { return drawn }

  packed = try pack(screen, least)
  for percent in [100, 90, 80, 70, 60, 50, 40, 30, 20, 10, 0] {
    wish = shrunk(drawn.interpreter, least.interpreter, percent)
    if around(wish, drawn, screen, least) is some(anchors) { return anchors }
  }

  // The others can't fit around any part of her place that was tried, so the interpreter moves.
  best = with_least_move(drawn, screen, least, packed)
  around(best.interpreter, drawn, screen, least) else best
}

spec fn is_no_worse(rect: Rect, rival: Rect, home: Rect) -> Bool {
  rect.overhang(home) < rival.overhang(home)
    or (rect.overhang(home) == rival.overhang(home)
      and rect.width * rect.height >= rival.width * rival.height)
}

// Pushes the captions and the second interpreter out of the way, in every way that they can be, and
// gives the interpreter whichever gap is closest to the place that she drew.
fn with_least_move(drawn: Anchors, screen: Extent, least: Minimums, packed: Anchors) -> Anchors {
  require packed.is_sound(screen, least)
  claim result.is_sound(screen, least)

  home = drawn.interpreter.kept_on(screen, least.interpreter)
  var best = packed
  for captions in spots(least.captions, least.interpreter, screen) {
    for partner in spots(least.interpreter, least.captions, screen) {
      for interpreter in space.closest_parts(home, least.interpreter, screen, [captions, partner]) {
        trial = Anchors { interpreter, captions, partner }
        if trial.is_sound(screen, least)
            and upheaval(trial, home, drawn) < upheaval(best, home, drawn) {
          best = trial
        }
      }
    }
  }

  best
}

// Along each axis, a block that's pushed aside ends up against an edge, or against the other one.
fn spots(size: Extent, other: Extent, screen: Extent) -> List<Rect> {
  (right, bottom) = (screen.width - size.width, screen.height - size.height)
  [0, other.width, right - other.width, right].flat_map(
    x => [0, other.height, bottom - other.height, bottom].map(y => size.at(x, y))
  )
}

// The interpreter's place counts first, then the interpreter's size, and then the captions' place.
fn upheaval(anchors: Anchors, home: Rect, drawn: Anchors) -> (Int, Int, Int) {
  signer = anchors.interpreter
  (signer.overhang(home), -signer.width * signer.height, anchors.captions.overhang(drawn.captions))
}

// Keeps this percentage of the size that `rect` has beyond `least`.
fn shrunk(rect: Rect, least: Extent, percent: Int) -> Rect {
  Rect {
    ..rect,
    width: least.width + (rect.width - least.width) * percent / 100,
    height: least.height + (rect.height - least.height) * percent / 100,
  }
}

// Puts the interpreter at `wish`, and has the other two make way.
fn around(wish: Rect, drawn: Anchors, screen: Extent, least: Minimums) -> Anchors? {
  require screen.holds(least.interpreter)
  claim if result is some(anchors) { anchors.is_sound(screen, least) }

  interpreter = wish.kept_on(screen, least.interpreter)
  captions = try space.nearest_free(drawn.captions, least.captions, screen, [interpreter])
  spot = space.nearest_free(drawn.partner, least.interpreter, screen, [interpreter, captions])
  if spot is some(partner) { return Anchors { interpreter, captions, partner } }

  // The captions left no room for a handover, so this time they choose last.
  partner = try space.nearest_free(drawn.partner, least.interpreter, screen, [interpreter])
  trimmed = try space.nearest_free(drawn.captions, least.captions, screen, [interpreter, partner])
  Anchors { interpreter, captions: trimmed, partner }
}

// Packs the anchors into a corner at their minimum sizes. A straight cut can always part one of
// three rectangles from the other two, and two are alike, so if they fit at all, they fit in one
// of four ways.
pub fn pack(screen: Extent, least: Minimums) -> Anchors? {
  claim if result is some(anchors) { anchors.is_sound(screen, least) }
  claim if result is none {
    every other: Anchors { not other.is_sound(screen, least) }
  }

  (signer, text) = (least.interpreter, least.captions)
  (width, height) = (signer.width, signer.height)
  interpreter = signer.at(0, 0)
  packings = [
    // The two interpreters side by side, with the captions below or beside them.
    Anchors { interpreter, partner: signer.at(width, 0), captions: text.at(0, height) },
    Anchors { interpreter, partner: signer.at(width, 0), captions: text.at(2 * width, 0) },
    // One above the other, with the captions beside or below them.
    Anchors { interpreter, partner: signer.at(0, height), captions: text.at(width, 0) },
    Anchors { interpreter, partner: signer.at(0, height), captions: text.at(0, 2 * height) },
  ]
  packings.first_where(packing => packing.is_sound(screen, least))
}
