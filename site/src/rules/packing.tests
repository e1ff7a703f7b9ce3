import random

fn pieces_on(width: Int, height: Int, sizes: [(Int, Int)]) -> List<Piece> {
  sizes.map(size => Piece {
    size: Extent { width: size.0, height: size.1 },
    within: Rect(0, 0, width, height),
  })
}

fn all_apart(count: Size) -> List<Rule> {
  var rules = List<Rule>()
  for later in 0..count {
    for earlier in 0..later { rules.push(apart(earlier, later)) }
  }

  rules
}

test "it finds a pinwheel, which no rows and columns can make" {
  sizes = [(3, 2), (2, 3), (3, 2), (2, 3), (1, 1)]
  expect solve(pieces_on(5, 5, sizes), all_apart(5))?.last() == Rect(2, 2, 1, 1)
  expect solve(pieces_on(5, 5, sizes + [(1, 1)]), all_apart(6)) is none
}

test "a link can pull one piece along with another" {
  pieces = [
    Piece { size: Extent { width: 2, height: 2 }, within: Rect(7, 0, 2, 2) },
    Piece { size: Extent { width: 3, height: 2 }, within: Rect(0, 0, 8, 2) },
  ]
  link = Link { first: 0, second: 1, axis: :across, bond: :reaches(1) }
  expect solve(pieces, [[link]]) == [Rect(7, 0, 2, 2), Rect(5, 0, 3, 2)]
  expect solve(pieces, [[Link { ..link, bond: :reaches(2) }]]) is none
}

// Tries every pixel for each piece in turn.
fn fits_somehow(pieces: [Piece], placed: [Rect]) -> Bool {
  piece = pieces.get(placed.size) else return true
  for x in piece.within.x..=piece.within.right() - piece.size.width {
    for y in piece.within.y..=piece.within.bottom() - piece.size.height {
      rect = piece.size.at(x, y)
      if placed.all(other => other.is_apart_from(rect)) and fits_somehow(pieces, placed + [rect]) {
        return true
      }
    }
  }

  false
}

test "it finds a way just when trying every pixel does" (seed: u16) {
  var dice = random.new(seed)
  sizes = List.filled_by(2 + dice.below(5), _ => (1 + dice.below(4), 1 + dice.below(4)))
  pieces = pieces_on(4 + dice.below(4), 4 + dice.below(3), sizes)
  found = solve(pieces, all_apart(pieces.size))
  expect (found is not none) == fits_somehow(pieces, [])
  places = found else return
  for at, rect in places {
    expect rect.extent() == pieces[at].size and rect.is_inside(pieces[at].within)
    expect places[..at].all(other => other.is_apart_from(rect))
  }
}

test "the rules for touching hold just for pieces that share enough of an edge" {
  (length, fixed) = (u16(each(1, 2)), Rect(4, 4, 3, 2))
  for x in 0..10 {
    for y in 0..10 {
      rect = Rect(x, y, 2, 3)
      across = min(rect.right(), fixed.right()) - max(x, fixed.x)
      down = min(rect.bottom(), fixed.bottom()) - max(y, fixed.y)
      rules = touching(0, 1, length) + [apart(0, 1)]
      expect rules.all(rule => rule.any(link => link.holds([fixed, rect])))
        == (min(across, down) == 0 and max(across, down) >= length)
    }
  }
}
