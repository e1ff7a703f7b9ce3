// An exhaustive search for a way to place a few rectangles of given sizes.
//
// Every piece starts as far up and left as it may be. While some rule is broken, the search tries
// each link that would keep it, and pushes pieces right or down just as far as its links demand.
// So no piece is ever past its place in an answer that has those links, and none is missed.
import ./geometry { Extent, Rect }

pub type Axis = across | down

pub data Piece { size: Extent, within: Rect }

// `follows` has the second piece start where the first one ends, or later. `reaches` has it end
// that many pixels past the first one's start, or later.
pub type Bond = follows | reaches(u16)

// The pieces are given by their positions in the list.
pub data Link { first: Size, second: Size, axis: Axis, bond: Bond }

// A rule is kept if any one of its links holds.
pub type Rule = List<Link>

// Rectangles that only touch along an edge are apart.
pub fn apart(one: Size, other: Size) -> Rule {
  claim every places: List<Rect> {
    if one < places.size and other < places.size {
      is_kept(result, places) == places[one].is_apart_from(places[other])
    }
  }

  [
    Link { first: one, second: other, axis: :across, bond: :follows },
    Link { first: one, second: other, axis: :down, bond: :follows },
    Link { first: other, second: one, axis: :across, bond: :follows },
    Link { first: other, second: one, axis: :down, bond: :follows },
  ]
}

// Two pieces that are apart, and keep these rules, touch along at least `length` of an edge.
pub fn touching(one: Size, other: Size, length: u16) -> List<Rule> {
  var rules = List<Rule>()
  for axis in Axis.all {
    for link in meeting(one, other, axis, 0) { rules.push([link]) }
  }

  // Both links hold across, or else both hold down.
  for across in meeting(one, other, :across, length) {
    for down in meeting(one, other, :down, length) { rules.push([across, down]) }
  }

  rules
}

// If both of these hold, the pieces have that many pixels of the axis in common.
fn meeting(one: Size, other: Size, axis: Axis, pixels: u16) -> List<Link> {
  [
    Link { first: one, second: other, axis, bond: :reaches(pixels) },
    Link { first: other, second: one, axis, bond: :reaches(pixels) },
  ]
}

// How much further the second piece has to go for the link to hold.
fn Link.lack(self, places: [Rect]) -> Int {
  (first, second) = (places[@first], places[@second])
  match (@bond, @axis) {
    (:follows, :across) => first.right() - second.x
    (:follows, :down) => first.bottom() - second.y
    (:reaches(pixels), :across) => first.x + pixels - second.right()
    (:reaches(pixels), :down) => first.y + pixels - second.bottom()
  }
}

pub fn Link.holds(self, places: [Rect]) -> Bool {
  @first < places.size and @second < places.size and @lack(places) <= 0
}

// A place for each piece, if there's any way to keep the rules. It's quickest when the rules that
// are hardest to keep come first.
pub fn solve(pieces: [Piece], rules: [Rule]) -> List<Rect>? {
  claim if result is some(places) { is_answer(places, pieces, rules) }
  claim if result is none {
    every rival: List<Rect> { not is_answer(rival, pieces, rules) }
  }

  if not pieces.all(piece => piece.within.extent().holds(piece.size)) { return none }

  search(pieces.map(piece => piece.size.at(piece.within.x, piece.within.y)), pieces, rules, [])
}

fn search(start: [Rect], pieces: [Piece], rules: [Rule], links: [Link]) -> List<Rect>? {
  proved require are_placed(start, pieces)
  claim if result is some(found) { is_answer(found, pieces, rules) }
  claim if result is none {
    every rival: List<Rect> {
      not (is_answer(rival, pieces, rules) and is_ahead(rival, start, pieces, links))
    }
  }

  places = try pushed(start, pieces, links)
  broken = rules.first_where(rule => not rule.any(link => link.holds(places))) else return places
  for link in broken {
    if search(places, pieces, rules, [link] + links) is some(found) { return found }
  }

  none
}

// Returns none if the links would push a piece out of its bounds.
fn pushed(start: [Rect], pieces: [Piece], links: [Link]) -> List<Rect>? {
  proved require are_placed(start, pieces)
  claim if result is some(found) { are_placed(found, pieces) }
  claim every rival: List<Rect> {
    if is_ahead(rival, start, pieces, links) {
      result is some(found) and is_ahead(rival, found, pieces, links)
    }
  }

  var places: List<Rect> = start
  loop {
    // A push never takes a piece past its place in any answer that has these links.
    invariant every rival: List<Rect> {
      if is_ahead(rival, start, pieces, links) { is_ahead(rival, places, pieces, links) }
    }

    link = links.first_where(link => not link.holds(places)) else return places
    (rect, lack) = (places[link.second], link.lack(places))
    moved = match link.axis {
      :across => Rect { ..rect, x: rect.x + lack }
      :down => Rect { ..rect, y: rect.y + lack }
    }

    if not moved.is_inside(pieces[link.second].within) { return none }

    places[link.second] = moved
  }
}

pub spec fn is_answer(places: [Rect], pieces: [Piece], rules: [Rule]) -> Bool {
  are_placed(places, pieces) and every rule in rules { is_kept(rule, places) }
}

pub spec fn is_kept(rule: [Link], places: [Rect]) -> Bool {
  any link in rule { link.holds(places) }
}

pub spec fn are_placed(places: [Rect], pieces: [Piece]) -> Bool {
  places.size == pieces.size and every at, piece in pieces {
    places[at].extent() == piece.size and places[at].is_inside(piece.within)
  }
}

// `rival` has these links, and could still be reached by pushing `places` right and down.
spec fn is_ahead(rival: [Rect], places: [Rect], pieces: [Piece], links: [Link]) -> Bool {
  are_placed(rival, pieces)
    and places.size == rival.size
    and (every link in links { link.holds(rival) })
    and every at, rect in places { rect.x <= rival[at].x and rect.y <= rival[at].y }
}
