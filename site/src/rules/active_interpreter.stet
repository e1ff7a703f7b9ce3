// Finds the active interpreter's place when the other two anchors can't fit around `home`, which is
// all that she drew. The interpreter moves as little as they can, and then keeps the most area.
// Any other block would rather move than lose size, so space.stet has a different search for those.
import ./anchors { Anchors, Minimums }
import ./geometry { Extent, Rect }
import ./space

// Pushes the captions and the second interpreter aside, at their minimums, in every way that they
// can be, and gives the interpreter the best of the gaps. `packed` is some layout that fits.
pub fn best_place(
  home: Rect,
  drawn: Anchors,
  screen: Extent,
  least: Minimums,
  packed: Anchors,
) -> Rect {
  require packed.is_sound(screen, least)
    and home.is_on(screen)
    and home.extent().holds(least.interpreter)
  claim any way: Anchors { way.is_sound(screen, least) and way.interpreter == result }
  claim every rival: Anchors {
    if rival.is_sound(screen, least) { is_as_close(result, rival.interpreter, home) }
  }

  caption_places = places_aside(least.captions, least.interpreter, screen)
  partner_places = places_aside(least.interpreter, least.captions, screen)
  var best = packed
  for captions_done, captions in caption_places {
    invariant every tried in caption_places[..captions_done] {
      every partner in partner_places {
        beats(best.interpreter, tried, partner, home, screen, least)
      }
    }

    for partners_done, partner in partner_places {
      invariant every tried in caption_places[..captions_done] {
        every other in partner_places { beats(best.interpreter, tried, other, home, screen, least) }
      }

      invariant every tried in partner_places[..partners_done] {
        beats(best.interpreter, captions, tried, home, screen, least)
      }

      trial = best_beside(home, captions, partner, screen, least) else continue
      if upheaval(trial, home, drawn) < upheaval(best, home, drawn) { best = trial }
    }
  }

  // Any layout stays sound when its other two are pushed aside, so none has been missed.
  prove every rival: Anchors {
    if rival.is_sound(screen, least) { is_as_close(best.interpreter, rival.interpreter, home) }
  } by {
    spec captions = pushed_aside(
      rival.captions, rival.partner, rival.interpreter, least.captions, least.interpreter, screen,
    )
    spec partner = pushed_aside(
      rival.partner, rival.captions, rival.interpreter, least.interpreter, least.captions, screen,
    )
    prove caption_places.has(captions) and partner_places.has(partner)
    prove Anchors { interpreter: rival.interpreter, captions, partner }.is_sound(screen, least)
    prove beats(best.interpreter, captions, partner, home, screen, least)
  }

  best.interpreter
}

// The lowest is best. The last two only break ties, as when the interpreter could have any corner.
// They favor the place that leaves room for the other two nearest to where she drew them.
fn upheaval(anchors: Anchors, home: Rect, drawn: Anchors) -> (Int, Int, Int, Int) {
  (
    anchors.interpreter.overhang(home),
    -anchors.interpreter.extent().area(),
    anchors.captions.overhang(drawn.captions),
    anchors.partner.overhang(drawn.partner),
  )
}

// Along each axis, a block that's pushed aside ends up against an edge, or against the other one.
fn places_aside(size: Extent, other: Extent, screen: Extent) -> List<Rect> {
  claim every rect: Rect {
    if rect.extent() == size
        and is_stop(rect.x, size.width, other.width, screen.width)
        and is_stop(rect.y, size.height, other.height, screen.height) {
      result.has(rect)
    }
  }

  (right, bottom) = (screen.width - size.width, screen.height - size.height)
  [0, other.width, right - other.width, right].flat_map(
    x => [0, other.height, bottom - other.height, bottom].map(y => size.at(x, y))
  )
}

// The best layout that has the other two in these places, if there is one.
fn best_beside(
  home: Rect,
  captions: Rect,
  partner: Rect,
  screen: Extent,
  least: Minimums,
) -> Anchors? {
  require home.is_on(screen) and home.extent().holds(least.interpreter)
  claim if result is some(trial) { trial.is_sound(screen, least) }
  claim every interpreter: Rect {
    if (Anchors { interpreter, captions, partner }).is_sound(screen, least) {
      result is some(trial) and is_as_close(trial.interpreter, interpreter, home)
    }
  }

  interpreter = try best_free_place(home, least.interpreter, screen, [captions, partner])
  trial = Anchors { interpreter, captions, partner }
  if trial.is_sound(screen, least) { trial } else { none }
}

// The free place that sticks out of `home` the least, and then is the largest.
fn best_free_place(home: Rect, least: Extent, screen: Extent, taken: [Rect]) -> Rect? {
  require least.width > 0 and least.height > 0 and home.extent().holds(least)
  claim if result is some(part) {
    space.is_free(part, screen, taken) and part.extent().holds(least)
  }

  claim every rival: Rect {
    if space.is_free(rival, screen, taken) and rival.extent().holds(least) {
      result is some(part) and is_as_close(part, rival, home)
    }
  }

  space.rooms_for(least, screen, taken)
    .map(room => best_in_room(home, least, room))
    .min_by(part => (part.overhang(home), -part.extent().area()))
}

// The part of `home` that's in the room, grown to `least` if it's smaller. Any other block would
// slide along the room to keep its size, but that would move the interpreter.
fn best_in_room(home: Rect, least: Extent, room: Rect) -> Rect {
  require least.width > 0 and least.height > 0
  require home.extent().holds(least) and room.extent().holds(least)
  claim result.is_inside(room) and result.extent().holds(least)
  claim every rival: Rect {
    if rival.is_inside(room) and rival.extent().holds(least) { is_as_close(result, rival, home) }
  }

  width = max(min(home.right(), room.right()) - max(home.x, room.x), least.width)
  height = max(min(home.bottom(), room.bottom()) - max(home.y, room.y), least.height)
  x = home.x.clamp(room.x, room.right() - width)
  Rect(x, home.y.clamp(room.y, room.bottom() - height), width, height)
}

// The rest of this file is only for the claims and their proofs.

// `rect` has moved less far from `home` than `rival` has, or else as far and is no smaller.
pub spec fn is_as_close(rect: Rect, rival: Rect, home: Rect) -> Bool {
  rect.overhang(home) < rival.overhang(home)
    or (rect.overhang(home) == rival.overhang(home)
      and rect.width * rect.height >= rival.width * rival.height)
}

// With the other two in these places, the interpreter can't do better than `best`.
spec fn beats(
  best: Rect,
  captions: Rect,
  partner: Rect,
  home: Rect,
  screen: Extent,
  least: Minimums,
) -> Bool {
  every interpreter: Rect {
    if (Anchors { interpreter, captions, partner }).is_sound(screen, least) {
      is_as_close(best, interpreter, home)
    }
  }
}

spec fn is_stop(start: Int, length: Int, other: Int, whole: Int) -> Bool {
  start == 0 or start == other or start == whole - length - other or start == whole - length
}

// The place that `block` can be shrunk and pushed to, staying on its side of the other two.
spec fn pushed_aside(
  block: Rect,
  other: Rect,
  signer: Rect,
  size: Extent,
  other_size: Extent,
  screen: Extent,
) -> Rect {
  require size.width > 0 and size.height > 0 and other_size.width > 0 and other_size.height > 0
  require screen.holds(size) and screen.holds(other_size)

  (right, bottom) = (screen.width - size.width, screen.height - size.height)
  x = if block.right() <= signer.x {
    if other.right() <= block.x { other_size.width } else { 0 }
  } else if block.right() <= other.x {
    if signer.right() <= block.x { right - other_size.width } else { 0 }
  } else {
    right
  }

  y = if block.bottom() <= signer.y {
    if other.bottom() <= block.y { other_size.height } else { 0 }
  } else if block.bottom() <= other.y {
    if signer.bottom() <= block.y { bottom - other_size.height } else { 0 }
  } else {
    bottom
  }

  size.at(x, y)
}
