// Finds places for the captions and the second interpreter, once the active interpreter has one.
import ./anchors { Anchors, Minimums }
import ./geometry { Extent, Rect }
import ./space { disturbance }

// The captions choose first, from the places that leave room for a handover. Returns none if the
// two can't both fit around `interpreter`.
pub fn place_others(
  interpreter: Rect,
  drawn: Anchors,
  screen: Extent,
  least: Minimums,
) -> Anchors? {
  proved require interpreter.is_on(screen) and interpreter.extent().holds(least.interpreter)
  claim if result is some(anchors) {
    anchors.is_sound(screen, least)
      and anchors.interpreter == interpreter
      and disturbs_least(anchors, drawn, screen, least)
  }

  claim if result is none {
    every rival: Anchors {
      not (rival.is_sound(screen, least) and rival.interpreter == interpreter)
    }
  }

  if captions_first(interpreter, [interpreter], drawn, screen, least) is some(anchors) {
    return anchors
  }

  // The captions left no room for a handover, so they're kept off each corner that could have one.
  corners = space.corners(least.interpreter, screen, [interpreter])
  var best: Anchors? = none
  for done, corner in corners {
    invariant every tried in corners[..done] {
      every rival: Rect {
        if space.is_free(rival, screen, [interpreter, tried])
            and rival.extent().holds(least.captions) {
          best is some(anchors)
            and disturbance(drawn.captions, anchors.captions) <= disturbance(drawn.captions, rival)
        }
      }
    }

    invariant if best is some(anchors) { is_settled(anchors, interpreter, drawn, screen, least) }

    trial = captions_first(interpreter, [interpreter, corner], drawn, screen, least) else continue
    if best is some(rival) and disturbances(rival, drawn) <= disturbances(trial, drawn) { continue }
    best = trial
  }

  // In any layout, the second interpreter could be pushed away from the captions into some corner.
  prove every rival: Anchors {
    if rival.is_sound(screen, least) and rival.interpreter == interpreter {
      best is some(anchors)
        and disturbance(drawn.captions, anchors.captions)
          <= disturbance(drawn.captions, rival.captions)
    }
  }

  best
}

// The captions take their pick of the places that are off `avoided`, and then the second
// interpreter does.
fn captions_first(
  interpreter: Rect,
  avoided: [Rect],
  drawn: Anchors,
  screen: Extent,
  least: Minimums,
) -> Anchors? {
  captions = try space.nearest_free(drawn.captions, least.captions, screen, avoided)
  partner =
    try space.nearest_free(drawn.partner, least.interpreter, screen, [interpreter, captions])
  Anchors { interpreter, captions, partner }
}

fn disturbances(placed: Anchors, drawn: Anchors) -> (Int, Int) {
  (disturbance(drawn.captions, placed.captions), disturbance(drawn.partner, placed.partner))
}

// The rest of this file is only for the claims and their proofs.

// The captions have the least disturbing place that leaves room for a second interpreter, who has
// the least disturbing one that's left.
pub spec fn disturbs_least(
  placed: Anchors,
  drawn: Anchors,
  screen: Extent,
  least: Minimums,
) -> Bool {
  space.is_no_larger(placed.captions, drawn.captions, least.captions)
    and space.is_no_larger(placed.partner, drawn.partner, least.interpreter)
    and every rival: Anchors {
      if rival.is_sound(screen, least) and rival.interpreter == placed.interpreter {
        disturbance(drawn.captions, placed.captions) <= disturbance(drawn.captions, rival.captions)
          and (rival.captions != placed.captions
            or disturbance(drawn.partner, placed.partner)
              <= disturbance(drawn.partner, rival.partner))
      }
    }
}

// All that `place_others` promises, but for the captions' having the best place.
spec fn is_settled(
  placed: Anchors,
  interpreter: Rect,
  drawn: Anchors,
  screen: Extent,
  least: Minimums,
) -> Bool {
  placed.is_sound(screen, least)
    and placed.interpreter == interpreter
    and space.is_no_larger(placed.captions, drawn.captions, least.captions)
    and space.is_no_larger(placed.partner, drawn.partner, least.interpreter)
    and every partner: Rect {
      if (Anchors { ..placed, partner }).is_sound(screen, least) {
        disturbance(drawn.partner, placed.partner) <= disturbance(drawn.partner, partner)
      }
    }
}
