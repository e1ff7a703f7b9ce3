import random

const screen = Extent { width: 100, height: 60 }

const least = Minimums {
  interpreter: Extent { width: 30, height: 30 },
  captions: Extent { width: 50, height: 10 },
}

const drawn = Anchors {
  interpreter: Rect(0, 0, 40, 40),
  captions: Rect(0, 45, 100, 15),
  partner: Rect(40, 0, 40, 40),
}

test "captions that are drawn over the interpreter make way" {
  expect place(Anchors { ..drawn, captions: Rect(0, 30, 100, 30) }, screen, least)
    == Anchors { ..drawn, captions: Rect(0, 40, 100, 20) }
}

test "an interpreter who's drawn too small grows to the minimum" {
  expect place(Anchors { ..drawn, interpreter: Rect(0, 0, 5, 5) }, screen, least)
    == Anchors { ..drawn, interpreter: Rect(0, 0, 30, 30) }
}

test "an interpreter who fills the screen shrinks only until there's room for the others" {
  expect place(Anchors { ..drawn, interpreter: Rect(0, 0, 100, 60) }, screen, least) == Anchors {
    interpreter: Rect(0, 0, 70, 50),
    captions: Rect(0, 50, 100, 10),
    partner: Rect(70, 0, 30, 40),
  }
}

test "captions give up just the room that a handover needs" {
  greedy = Anchors { ..drawn, captions: Rect(40, 0, 60, 60) }
  expect place(greedy, screen, least)
    == Anchors { ..drawn, captions: Rect(40, 30, 60, 30), partner: Rect(40, 0, 40, 30) }
}

test "each tightest screen fits, and one a pixel smaller doesn't" {
  (width, height) = each((60, 40), (110, 30), (50, 70))
  expect place(drawn, Extent { width, height }, least) is not none
  expect place(drawn, Extent { width: width - 1, height }, least) is none
  expect place(drawn, Extent { width, height: height - 1 }, least) is none
}

// How many pixels `rect` sticks out of `home`, over all four sides.
fn sticks_out(rect: Rect, home: Rect) -> Int {
  [
    home.x - rect.x,
    home.y - rect.y,
    rect.right() - home.right(),
    rect.bottom() - home.bottom(),
  ].sum(pixels => max(pixels, 0))
}

fn any_rect(edit dice: random.Rng, size: Extent, within: Extent) -> Rect {
  size.at(dice.below(within.width - size.width + 1), dice.below(within.height - size.height + 1))
}

fn any_size(edit dice: random.Rng, most: Extent) -> Extent {
  Extent { width: 1 + dice.below(most.width), height: 1 + dice.below(most.height) }
}

test "no sound arrangement keeps the interpreter closer to the place that she drew" (seed: u16) {
  var dice = random.new(seed)
  for _ in 0..200 {
    small = Extent { width: 4 + dice.below(16), height: 4 + dice.below(16) }
    hers = Minimums {
      interpreter: any_size(edit dice, small),
      captions: any_size(edit dice, small),
    }

    rival = Anchors {
      interpreter: any_rect(edit dice, hers.interpreter, small),
      captions: any_rect(edit dice, hers.captions, small),
      partner: any_rect(edit dice, hers.interpreter, small),
    }

    if not rival.is_sound(small, hers) { continue }

    for _ in 0..5 {
      wish = any_drawing(edit dice, small)
      placed = place(wish, small, hers) else panic("the rival fits")

      // Her place grows to her minimum, if she drew it smaller.
      home = wish.interpreter.kept_on(small, hers.interpreter)
      expect sticks_out(placed.interpreter, home) <= sticks_out(rival.interpreter, home)
    }
  }
}

// Three blocks that fit a small screen, and minimums that they meet.
fn any_sound(edit dice: random.Rng) -> (Anchors, Extent, Minimums) {
  loop {
    small = Extent { width: 4 + dice.below(16), height: 4 + dice.below(16) }
    found = any_drawing(edit dice, small)
    hers = Minimums { interpreter: found.partner.extent(), captions: found.captions.extent() }
    if found.is_sound(small, hers) { return (found, small, hers) }
  }
}

fn any_drawing(edit dice: random.Rng, small: Extent) -> Anchors {
  rects = List.filled_by(3, _ => any_rect(edit dice, any_size(edit dice, small), small))
  Anchors { interpreter: rects[0], captions: rects[1], partner: rects[2] }
}

test "the interpreter loses nothing that some other layout would have kept" (seed: u16) {
  var dice = random.new(seed)
  for _ in 0..10 {
    (rival, small, hers) = any_sound(edit dice)
    wish = any_drawing(edit dice, small)
    expect place(Anchors { ..wish, interpreter: rival.interpreter }, small, hers)?.interpreter
      == rival.interpreter

    home = wish.interpreter.kept_on(small, hers.interpreter)
    placed = place(wish, small, hers)?.interpreter else panic("the rival fits")
    expect (sticks_out(placed, home), -placed.extent().area())
      <= (sticks_out(rival.interpreter, home), -rival.interpreter.extent().area())
  }
}

test "on a screen that only holds one row or column, the interpreter can stay near either end" {
  (drawn_at, placed_at) = each((5, 5), (15, 10), (75, 80), (85, 85))
  (across, down) = each((1, 0), (0, 1))
  strip = Extent { width: 30 + 90 * across, height: 30 + 90 * down }
  hers = Minimums { ..least, captions: Extent { width: 30 + 20 * across, height: 30 + 20 * down } }
  wish = Anchors { ..drawn, interpreter: Rect(drawn_at * across, drawn_at * down, 30, 30) }
  expect place(wish, strip, hers)?.interpreter == Rect(placed_at * across, placed_at * down, 30, 30)
}
