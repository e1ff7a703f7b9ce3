// Ready-made arrangements to begin from, cut to suit a screen and her minimums.
import ./anchors { Anchors }
import ./arrangement { Arrangement, People }
import ./geometry { Extent, Rect }
import ./needs { Needs }

pub table Starter | label: Str {
  left            | "Left"
  middle          | "Middle"
  right           | "Right"
}

// In each of these the captions touch the interpreter, so that her eyes have little way to go.
pub fn Starter.arrange(self, screen: Extent, wanted: Needs) -> Arrangement {
  match self {
    :left => at_left(screen, wanted)
    :middle => if screen.is_tall() {
      stacked(screen, wanted, false)
    } else {
      centered(screen, wanted)
    }
    :right => at_left(screen, wanted).mirrored()
  }
}

pub fn at_left(screen: Extent, wanted: Needs) -> Arrangement {
  if screen.is_tall() { stacked(screen, wanted, true) } else { in_corner(screen, wanted) }
}

fn in_corner(screen: Extent, wanted: Needs) -> Arrangement {
  least = wanted.minimums()
  (side, main) = screen.at(0, 0).cut_left(portion(screen.width, 35, least.interpreter.width))
  (above, interpreter) = side.cut_bottom(larger_half(side.height, 58, least.interpreter.height))
  (top, captions) = main.cut_bottom(portion(screen.height, 15, least.captions.height))
  (strip, slides) = top.cut_top(portion(screen.height, 15, wanted.least(:gallery).height))
  (_, speaker) = top.cut_top(above.height)

  Arrangement {
    width: screen.width,
    height: screen.height,
    anchors: Anchors { interpreter, captions, partner: above },
    slides,
    talking: People { speaker, gallery: Rect { ..above, width: screen.width } },
    sharing: People { speaker: above, gallery: strip },
  }
}

// The slides get room for their minimum, unless the interpreter would then be shown outside the
// middle third of the window.
fn centered(screen: Extent, wanted: Needs) -> Arrangement {
  roomy = in_columns(screen, wanted, wanted.least(:slides))
  shown = anchors.place(roomy.anchors, screen, wanted.minimums()) else roomy.anchors
  twice_middle = shown.interpreter.x + shown.interpreter.right()
  if 2 * screen.width <= 3 * twice_middle <= 4 * screen.width { return roomy }

  in_columns(screen, wanted, Extent { width: 0, height: 0 })
}

fn in_columns(screen: Extent, wanted: Needs, for_slides: Extent) -> Arrangement {
  least = wanted.minimums()
  (top, captions) = screen.at(0, 0).cut_bottom(portion(screen.height, 15, least.captions.height))
  (left, rest) = top.cut_left(portion(screen.width, 39, for_slides.width))
  (interpreter, gallery) = rest.cut_left(larger_half(rest.width, 56, least.interpreter.width))
  (speaker, slides) = left.cut_bottom(portion(screen.height, 45, for_slides.height))
  (_, partner) = gallery.cut_bottom(portion(screen.height, 45, least.interpreter.height))

  Arrangement {
    width: screen.width,
    height: screen.height,
    anchors: Anchors { interpreter, captions, partner },
    slides,
    talking: People { speaker: left, gallery },
    sharing: People { speaker, gallery },
  }
}

// For a tall screen. The speaker sits beside the interpreter if `shares_row` and there's room.
fn stacked(screen: Extent, wanted: Needs, shares_row: Bool) -> Arrangement {
  least = wanted.minimums()
  (rest, captions) = screen.at(0, 0).cut_bottom(portion(screen.height, 12, least.captions.height))
  (top, row) = rest.cut_bottom(portion(screen.height, 38, least.interpreter.height))
  (strip, slides) = top.cut_top(portion(screen.height, 10, wanted.least(:gallery).height))
  (interpreter, partner, speaker, gallery) = if shares_row
      and row.width >= 2 * least.interpreter.width {
    (left, right) = row.cut_left(larger_half(row.width, 58, least.interpreter.width))
    (left, right, right, top)
  } else {
    (upper, lower) = top.cut_top(top.height / 2)
    (row, slides, lower, upper)
  }

  Arrangement {
    width: screen.width,
    height: screen.height,
    anchors: Anchors { interpreter, captions, partner },
    slides,
    talking: People { speaker, gallery },
    sharing: People { speaker, gallery: strip },
  }
}

// A percentage of `whole`, or `least` if that's more, rounded up to a multiple of ten.
fn portion(whole: Int, percent: Int, least: Int) -> Int {
  max(whole * percent / 100, least).ceil_div(10) * 10
}

// The interpreter's part of a length that has to hold the second interpreter too.
fn larger_half(whole: Int, percent: Int, least: Int) -> Int {
  max(min(portion(whole, percent, least), whole - least), whole / 2)
}
