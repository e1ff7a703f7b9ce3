// The anchors are the three places that nothing may cover: the interpreter, the captions, and the
// spot where a second interpreter appears. They're chosen before the meeting starts, and without
// looking at it, which is what keeps them steady.
import json { Json }
import ./geometry { Extent, Rect }
import ./space { disturbance }

// This is far more than her sliders can ask for, and small enough that packing two can't overflow.
const largest_signer = Extent { width: 100_000, height: 100_000 }

pub data Minimums { interpreter: Extent, captions: Extent }
  where interpreter.width > 0
    and interpreter.height > 0
    and captions.width > 0
    and captions.height > 0

pub data Anchors { interpreter: Rect, captions: Rect, partner: Rect }
pub Anchors is Json

pub fn Anchors.is_sound(self, screen: Extent, least: Minimums) -> Bool {
  // "Impossible" means that no anchors are sound, so this has to ask for her rules and no more.
  claim result
    == (has_room(@interpreter, screen, least.interpreter)
      and has_room(@partner, screen, least.interpreter)
      and has_room(@captions, screen, least.captions)
      and not (overlap(@interpreter, @partner)
        or overlap(@interpreter, @captions)
        or overlap(@partner, @captions)))

  is_on_screen = @interpreter.is_on(screen) and @captions.is_on(screen) and @partner.is_on(screen)
  is_large_enough = @interpreter.extent().holds(least.interpreter)
    and @partner.extent().holds(least.interpreter)
    and @captions.extent().holds(least.captions)
  is_uncovered = @interpreter.is_apart_from(@captions)
    and @interpreter.is_apart_from(@partner)
    and @captions.is_apart_from(@partner)

  is_on_screen and is_large_enough and is_uncovered
}

spec fn has_room(rect: Rect, screen: Extent, least: Extent) -> Bool {
  rect.x >= 0
    and rect.y >= 0
    and least.width <= rect.width <= screen.width - rect.x
    and least.height <= rect.height <= screen.height - rect.y
}

spec fn overlap(a: Rect, b: Rect) -> Bool {
  max(a.x, b.x) < min(a.x + a.width, b.x + b.width)
    and max(a.y, b.y) < min(a.y + a.height, b.y + b.height)
}

// Places the anchors as near to where they were drawn as the minimums allow.
pub fn place(drawn: Anchors, screen: Extent, least: Minimums) -> Anchors? {
  require largest_signer.holds(least.interpreter)
  claim never panics
  claim terminates

  claim if result is some(anchors) { anchors.is_sound(screen, least) }
  claim if drawn.is_sound(screen, least) { result == drawn }

  // "Impossible" is never said when some arrangement would have worked.
  claim if result is none {
    every other: Anchors { not other.is_sound(screen, least) }
  }

  // The interpreter has all that she drew, grown to her minimum, if the others can fit around that.
  // Failing that, no layout would move the interpreter less, or as little and leave them larger.
  spec whole = drawn.interpreter.kept_on(screen, least.interpreter)
  claim every other: Anchors {
    if other.is_sound(screen, least) and result is some(anchors) {
      (other.interpreter != whole or anchors.interpreter == whole)
        and space.is_as_close(anchors.interpreter, other.interpreter, whole)
    }
  }

  claim if result is some(anchors) { make_way_least(anchors, drawn, screen, least) }

  if drawn.is_sound(screen, least) { return drawn }

  packed = try pack(screen, least)

  // Usually the others can simply make way, which spares the search.
  home = drawn.interpreter.kept_on(screen, least.interpreter)
  if around(home, drawn, screen, least) is some(anchors) { return anchors }

  best = with_least_move(home, drawn, screen, least, packed)
  around(best.interpreter, drawn, screen, least)
}

// The captions have the least disturbing place that leaves room for a second interpreter, who has
// the least disturbing one that's left.
pub spec fn make_way_least(
  placed: Anchors,
  drawn: Anchors,
  screen: Extent,
  least: Minimums,
) -> Bool {
  space.is_no_larger(placed.captions, drawn.captions, least.captions)
    and space.is_no_larger(placed.partner, drawn.partner, least.interpreter)
    and every rival: Anchors {
      if rival.is_sound(screen, least) and rival.interpreter == placed.interpreter {
        disturbance(drawn.captions, placed.captions) <= disturbance(drawn.captions, rival.captions)
          and (rival.captions != placed.captions
            or disturbance(drawn.partner, placed.partner)
              <= disturbance(drawn.partner, rival.partner))
      }
    }
}

// Pushes the captions and the second interpreter out of the way, in every way that they can be, and
// gives the interpreter whichever gap is closest to `home`.
fn with_least_move(
  home: Rect,
  drawn: Anchors,
  screen: Extent,
  least: Minimums,
  packed: Anchors,
) -> Anchors {
  require packed.is_sound(screen, least)
    and home.is_on(screen)
    and home.extent().holds(least.interpreter)
  claim result.is_sound(screen, least)
  claim every rival: Anchors {
    if rival.is_sound(screen, least) {
      space.is_as_close(result.interpreter, rival.interpreter, home)
    }
  }

  caption_spots = spots(least.captions, least.interpreter, screen)
  partner_spots = spots(least.interpreter, least.captions, screen)
  var best = packed
  for captions_done, captions in caption_spots {
    invariant every tried in caption_spots[..captions_done] {
      every partner in partner_spots {
        beats(best.interpreter, tried, partner, home, screen, least)
      }
    }

    for partners_done, partner in partner_spots {
      invariant every tried in caption_spots[..captions_done] {
        every other in partner_spots { beats(best.interpreter, tried, other, home, screen, least) }
      }

      invariant every tried in partner_spots[..partners_done] {
        beats(best.interpreter, captions, tried, home, screen, least)
      }

      trial = in_closest_gap(home, captions, partner, screen, least) else continue
      if upheaval(trial, home, drawn) < upheaval(best, home, drawn) { best = trial }
    }
  }

  // Any layout stays sound when its other two are pushed aside, so none has been missed.
  prove every rival: Anchors {
    if rival.is_sound(screen, least) {
      space.is_as_close(best.interpreter, rival.interpreter, home)
    }
  } by {
    spec captions = pushed(
      rival.captions, rival.partner, rival.interpreter, least.captions, least.interpreter, screen,
    )
    spec partner = pushed(
      rival.partner, rival.captions, rival.interpreter, least.interpreter, least.captions, screen,
    )
    prove caption_spots.has(captions) and partner_spots.has(partner)
    prove Anchors { interpreter: rival.interpreter, captions, partner }.is_sound(screen, least)
    prove beats(best.interpreter, captions, partner, home, screen, least)
  }

  best
}

fn in_closest_gap(
  home: Rect,
  captions: Rect,
  partner: Rect,
  screen: Extent,
  least: Minimums,
) -> Anchors? {
  require home.is_on(screen) and home.extent().holds(least.interpreter)
  claim if result is some(trial) { trial.is_sound(screen, least) }
  claim every interpreter: Rect {
    if (Anchors { interpreter, captions, partner }).is_sound(screen, least) {
      result is some(trial) and space.is_as_close(trial.interpreter, interpreter, home)
    }
  }

  interpreter = try space.closest_part(home, least.interpreter, screen, [captions, partner])
  trial = Anchors { interpreter, captions, partner }
  if trial.is_sound(screen, least) { trial } else { none }
}

// Along each axis, a block that's pushed aside ends up against an edge, or against the other one.
fn spots(size: Extent, other: Extent, screen: Extent) -> List<Rect> {
  claim every rect: Rect {
    if rect.extent() == size
        and is_stop(rect.x, size.width, other.width, screen.width)
        and is_stop(rect.y, size.height, other.height, screen.height) {
      result.has(rect)
    }
  }

  (right, bottom) = (screen.width - size.width, screen.height - size.height)
  [0, other.width, right - other.width, right].flat_map(
    x => [0, other.height, bottom - other.height, bottom].map(y => size.at(x, y))
  )
}

// The interpreter's place counts first, then the interpreter's size, and then the others' places.
fn upheaval(anchors: Anchors, home: Rect, drawn: Anchors) -> (Int, Int, Int, Int) {
  (
    anchors.interpreter.overhang(home),
    -anchors.interpreter.extent().area(),
    anchors.captions.overhang(drawn.captions),
    anchors.partner.overhang(drawn.partner),
  )
}

// Has the other two make way for the interpreter.
fn around(interpreter: Rect, drawn: Anchors, screen: Extent, least: Minimums) -> Anchors? {
  proved require interpreter.is_on(screen) and interpreter.extent().holds(least.interpreter)
  claim if result is some(anchors) {
    anchors.is_sound(screen, least)
      and anchors.interpreter == interpreter
      and make_way_least(anchors, drawn, screen, least)
  }

  claim if result is none {
    every rival: Anchors {
      not (rival.is_sound(screen, least) and rival.interpreter == interpreter)
    }
  }

  if captions_first(interpreter, [interpreter], drawn, screen, least) is some(anchors) {
    return anchors
  }

  // The captions left no room for a handover, so they're kept off each corner that could have one.
  corners = space.corners(least.interpreter, screen, [interpreter])
  var best: Anchors? = none
  for done, corner in corners {
    invariant every tried in corners[..done] {
      every rival: Rect {
        if space.is_free(rival, screen, [interpreter, tried])
            and rival.extent().holds(least.captions) {
          best is some(anchors)
            and disturbance(drawn.captions, anchors.captions) <= disturbance(drawn.captions, rival)
        }
      }
    }

    invariant if best is some(anchors) { is_settled(anchors, interpreter, drawn, screen, least) }

    trial = captions_first(interpreter, [interpreter, corner], drawn, screen, least) else continue
    if best is some(rival) and disturbances(rival, drawn) <= disturbances(trial, drawn) { continue }
    best = trial
  }

  // In any layout, the second interpreter could be pushed away from the captions into some corner.
  prove every rival: Anchors {
    if rival.is_sound(screen, least) and rival.interpreter == interpreter {
      best is some(anchors)
        and disturbance(drawn.captions, anchors.captions)
          <= disturbance(drawn.captions, rival.captions)
    }
  } by {
    prove space.is_free(rival.partner, screen, [interpreter])
  }

  best
}

// The captions take their pick of the places that are off `avoided`, and then the second
// interpreter does.
fn captions_first(
  interpreter: Rect,
  avoided: [Rect],
  drawn: Anchors,
  screen: Extent,
  least: Minimums,
) -> Anchors? {
  captions = try space.nearest_free(drawn.captions, least.captions, screen, avoided)
  partner =
    try space.nearest_free(drawn.partner, least.interpreter, screen, [interpreter, captions])
  Anchors { interpreter, captions, partner }
}

fn disturbances(placed: Anchors, drawn: Anchors) -> (Int, Int) {
  (disturbance(drawn.captions, placed.captions), disturbance(drawn.partner, placed.partner))
}

// Packs the anchors into a corner at their minimum sizes. A straight cut can always part one of
// three rectangles from the other two, and two are alike, so if they fit at all, they fit in one
// of four ways.
pub fn pack(screen: Extent, least: Minimums) -> Anchors? {
  claim if result is some(anchors) { anchors.is_sound(screen, least) }
  claim if result is none {
    every other: Anchors { not other.is_sound(screen, least) }
  }

  (signer, text) = (least.interpreter, least.captions)
  (width, height) = (signer.width, signer.height)
  interpreter = signer.at(0, 0)
  packings = [
    // The two interpreters side by side, with the captions below or beside them.
    Anchors { interpreter, partner: signer.at(width, 0), captions: text.at(0, height) },
    Anchors { interpreter, partner: signer.at(width, 0), captions: text.at(2 * width, 0) },
    // One above the other, with the captions beside or below them.
    Anchors { interpreter, partner: signer.at(0, height), captions: text.at(width, 0) },
    Anchors { interpreter, partner: signer.at(0, height), captions: text.at(0, 2 * height) },
  ]
  packings.first_where(packing => packing.is_sound(screen, least))
}

// With the other two in these places, the interpreter can't do better than `best`.
spec fn beats(
  best: Rect,
  captions: Rect,
  partner: Rect,
  home: Rect,
  screen: Extent,
  least: Minimums,
) -> Bool {
  every interpreter: Rect {
    if (Anchors { interpreter, captions, partner }).is_sound(screen, least) {
      space.is_as_close(best, interpreter, home)
    }
  }
}

spec fn is_stop(start: Int, length: Int, other: Int, whole: Int) -> Bool {
  start == 0 or start == other or start == whole - length - other or start == whole - length
}

// The spot that `block` can be shrunk and pushed to, staying on its side of the other two.
spec fn pushed(
  block: Rect,
  other: Rect,
  signer: Rect,
  size: Extent,
  other_size: Extent,
  screen: Extent,
) -> Rect {
  require size.width > 0 and size.height > 0 and other_size.width > 0 and other_size.height > 0
  require screen.holds(size) and screen.holds(other_size)

  (right, bottom) = (screen.width - size.width, screen.height - size.height)
  x = if block.right() <= signer.x {
    if other.right() <= block.x { other_size.width } else { 0 }
  } else if block.right() <= other.x {
    if signer.right() <= block.x { right - other_size.width } else { 0 }
  } else {
    right
  }

  y = if block.bottom() <= signer.y {
    if other.bottom() <= block.y { other_size.height } else { 0 }
  } else if block.bottom() <= other.y {
    if signer.bottom() <= block.y { bottom - other_size.height } else { 0 }
  } else {
    bottom
  }

  size.at(x, y)
}

// All that `around` promises, but for the captions' having the best place.
spec fn is_settled(
  placed: Anchors,
  interpreter: Rect,
  drawn: Anchors,
  screen: Extent,
  least: Minimums,
) -> Bool {
  placed.is_sound(screen, least)
    and placed.interpreter == interpreter
    and space.is_no_larger(placed.captions, drawn.captions, least.captions)
    and space.is_no_larger(placed.partner, drawn.partner, least.interpreter)
    and every partner: Rect {
      if (Anchors { ..placed, partner }).is_sound(screen, least) {
        disturbance(drawn.partner, placed.partner) <= disturbance(drawn.partner, partner)
      }
    }
}
