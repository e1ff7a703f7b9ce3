// The rules that a layout has to keep, put in a form that packing.stet can solve. Each list of
// tethers, sizes or places has one for every spot, in the order of `Spot.all`.
import ./arrangement { Arrangement }
import ./geometry { Extent, Rect }
import ./grants { Grant, Grants, Spot }
import ./needs { Needs }
import ./packing { Link, Piece, Rule }

pub type Tether = free | pinned(Rect) | in_quarter_of(Rect)

pub data Puzzle {
  // The drawing that's to be replaced.
  plan: Arrangement,
  wanted: Needs,
  grants: Grants = Grants {},
  tethers: List<Tether> = List.filled(Spot.all.size, Tether.free),
  // The captions have to touch the interpreter along this many pixels.
  contact: u16 = 0,
}

pub fn Puzzle.tied(take self, spot: Spot, tether: Tether) -> Puzzle {
  var changed = self
  changed.tethers[Int(spot)] = tether
  changed
}

// Gives each spot in turn the best that there's room for, along with what's been granted.
pub fn Puzzle.granting(self, spots: [Spot]) -> Puzzle {
  var asked = self
  for spot in spots {
    asked.grants = asked.grants.giving(spot, asked.best_for(spot))
  }

  asked
}

fn Puzzle.best_for(self, spot: Spot) -> Grant {
  if Puzzle { ..self, grants: @grants.giving(spot, :own) }.fits() { return :own }
  if Puzzle { ..self, grants: @grants.giving(spot, :shared) }.fits() { return :shared }

  :left_out
}

pub fn Puzzle.fits(self) -> Bool { @solve(@least_sizes()) is not none }

pub fn Puzzle.least_sizes(self) -> List<Extent> { Spot.all.map(spot => @least_size(spot)) }

fn Puzzle.least_size(self, spot: Spot) -> Extent {
  if not @grants.has(spot) { return Extent { width: 0, height: 0 } }
  if @tethers[Int(spot)] is :pinned(rect) { return rect.extent() }

  @wanted.least(spot.block)
}

pub fn Puzzle.solve(self, sizes: [Extent]) -> List<Rect>? {
  packing.solve(@pieces(sizes), @rules(sizes))
}

// This is far quicker, since the blocks that are shown with slides keep to the sides of each other
// that they have in `places`.
pub fn Puzzle.solve_like(self, places: [Rect], sizes: [Extent]) -> List<Rect>? {
  rules = @rules(sizes).map(rule => rule.filter(link => link.holds(places) or is_for_talking(link)))
  packing.solve(@pieces(sizes), rules)
}

fn is_for_talking(link: Link) -> Bool {
  not Spot.all[link.first].is_sharing or not Spot.all[link.second].is_sharing
}

fn Puzzle.pieces(self, sizes: [Extent]) -> List<Piece> {
  Spot.all.map(spot => {
    size = sizes[Int(spot)]
    Piece { size, within: @tethers[Int(spot)].bounds(size, @plan.screen()) }
  })
}

// The part of the screen that a block of this size has to stay inside.
fn Tether.bounds(self, size: Extent, screen: Extent) -> Rect {
  match self {
    :free => screen.at(0, 0)
    :pinned(rect) => rect
    :in_quarter_of(rect) => {
      (left, right) = same_half(rect.x, rect.right(), size.width, screen.width)
      (top, bottom) = same_half(rect.y, rect.bottom(), size.height, screen.height)
      Rect(left, top, right - left, bottom - top)
    }
  }
}

// The bounds that keep the middle of `length` in the same half as the middle of `start..end`. The
// center line belongs to both halves.
fn same_half(start: Int, end: Int, length: Int, whole: Int) -> (Int, Int) {
  reach = min((whole + length) / 2, whole)
  if start + end < whole { return (0, reach) }

  (if start + end > whole { whole - reach } else { 0 }, whole)
}

// The largest blocks come first, since they're the likeliest not to fit.
fn Puzzle.rules(self, sizes: [Extent]) -> List<Rule> {
  var rules = List<Rule>()
  if @contact > 0 {
    rules = packing.touching(Int(Spot.captions), Int(Spot.interpreter), @contact)
  }

  spots = Spot.all.sorted_by(spot => (not spot.is_sharing, -sizes[Int(spot)].area()))
  for at, one in spots {
    for other in spots[..at] {
      if @grants.keeps_apart(one, other) { rules.push(packing.apart(Int(other), Int(one))) }
    }
  }

  rules
}

// Goes down her priorities, with slides shared.
pub fn grant_by_priority(plan: Arrangement, wanted: Needs) -> Grants {
  Puzzle { plan, wanted }.granting(grants.by_priority(wanted, true)).grants
}
