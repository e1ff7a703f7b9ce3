// The rules that a layout has to keep, put in a form that packing.stet can solve. Each list of
// tethers, sizes or places has one for every spot, in the order of `Spot.all`.
import ./arrangement { Arrangement }
import ./geometry { Extent, Rect }
import ./grants { Grants, Spot, SpotGrants }
import ./needs { Needs }
import ./packing { Link, Piece, Rule }

pub type Tether = free | pinned(Rect) | in_quarter_of(Rect)

pub type Puzzle {
  // The drawing that's to be replaced.
  pub readonly plan: Arrangement,
  pub readonly wanted: Needs,
  pub readonly grants: SpotGrants,
  pub readonly tethers: List<Tether> = List.filled(Spot.all.size, Tether.free),
  // The captions have to touch the interpreter along this many pixels.
  pub readonly contact: u16 = 0,
}
  claim @tethers.size == Spot.all.size
  claim every spot: Spot {
    if @tethers[Int(spot)] is :pinned(rect) {
      rect.is_on(@plan.screen()) and rect.extent().holds(@wanted.least(spot.block))
    }
  }

// It starts as a puzzle about the layout with slides alone.
pub fn Puzzle.new(plan: Arrangement, wanted: Needs, granted: Grants) -> Puzzle {
  Puzzle { plan, wanted, grants: granted.alone() }
}

pub fn Puzzle.with_grants(take self, granted: SpotGrants) -> Puzzle {
  Puzzle { ..self, grants: granted }
}

pub fn Puzzle.with_contact(self, contact: u16) -> Puzzle { Puzzle { ..self, contact } }

pub fn Puzzle.tied(take self, spot: Spot, tether: Tether) -> Puzzle {
  proved require if tether is :pinned(rect) {
    rect.is_on(@plan.screen()) and rect.extent().holds(@wanted.least(spot.block))
  }

  var changed = self
  changed.tethers[Int(spot)] = tether
  changed
}

// Gives a spot the best that there's room for, along with what's been granted.
pub fn Puzzle.grant(edit self, spot: Spot) {
  spec before = old self
  claim self == before.with_grants(before.grants.giving(spot, @grants.of(spot)))
  claim if @contact == 0 {
    every rival: Arrangement {
      (@grants.of(spot) == :own or not @with_grants(@grants.giving(spot, :own)).is_met_by(rival))
        and (@grants.has(spot)
          or not @with_grants(@grants.giving(spot, :with_partner)).is_met_by(rival))
    }
  }

  @grants = @grants.giving(spot, :own)
  if @fits() { return }

  @grants = @grants.giving(spot, :with_partner)
  if not @fits() { @grants = @grants.giving(spot, :left_out) }
}

pub fn Puzzle.fits(self) -> Bool {
  claim if not result and @contact == 0 {
    every rival: Arrangement { not @is_met_by(rival) }
  }

  sizes = @least_sizes()
  found = @solve(sizes)
  prove if found is none and @contact == 0 {
    every rival: Arrangement { not @is_met_by(rival) }
  } by {
    prove every rival: Arrangement { not @is_met_by(rival) } by {
      prove not @is_placing(@shrunk(rival), sizes)
    }
  }

  found is not none
}

// Each block of `rival` at its minimum, in the top left corner of its place.
fn Puzzle.shrunk(self, rival: Arrangement) -> List<Rect> {
  Spot.all.map(spot => {
    rect = if @grants.has(spot) {
      rival.drawn(spot.block, spot.is_sharing)
    } else {
      Rect(0, 0, 0, 0)
    }

    @least_size(spot).at(rect.x, rect.y)
  })
}

pub fn Puzzle.least_sizes(self) -> List<Extent> { Spot.all.map(spot => @least_size(spot)) }

pub fn Puzzle.least_size(self, spot: Spot) -> Extent {
  if not @grants.has(spot) { return Extent { width: 0, height: 0 } }
  if @tethers[Int(spot)] is :pinned(rect) { return rect.extent() }

  @wanted.least(spot.block)
}

pub fn Puzzle.solve(self, sizes: [Extent]) -> List<Rect>? {
  require sizes.size == Spot.all.size
  claim if result is some(places) { @is_placing(places, sizes) }
  claim if result is none and @contact == 0 {
    every rival: List<Rect> { not @is_placing(rival, sizes) }
  }

  packing.solve(@pieces(sizes), @rules(sizes))
}

// This is far quicker, since the blocks that are shown with slides keep to the sides of each other
// that they have in `places`.
pub fn Puzzle.solve_like(self, places: [Rect], sizes: [Extent]) -> List<Rect>? {
  require sizes.size == Spot.all.size
  claim if result is some(found) { @is_placing(found, sizes) }

  rules = @rules(sizes).map(rule => rule.filter(link => link.holds(places) or is_for_talking(link)))
  packing.solve(@pieces(sizes), rules)
}

fn is_for_talking(link: Link) -> Bool {
  not Spot.all[link.first].is_sharing or not Spot.all[link.second].is_sharing
}

fn Puzzle.pieces(self, sizes: [Extent]) -> List<Piece> {
  Spot.all.map(spot => {
    size = sizes[Int(spot)]
    Piece { size, within: @tethers[Int(spot)].bounds(size, @plan.screen()) }
  })
}

// The part of the screen that a block of this size has to stay inside.
fn Tether.bounds(self, size: Extent, screen: Extent) -> Rect {
  match self {
    :free => screen.at(0, 0)
    :pinned(rect) => rect
    :in_quarter_of(rect) => {
      (left, right) = same_half(rect.x, rect.right(), size.width, screen.width)
      (top, bottom) = same_half(rect.y, rect.bottom(), size.height, screen.height)
      Rect(left, top, right - left, bottom - top)
    }
  }
}

// The bounds that keep the middle of `length` in the same half as the middle of `start..end`. The
// center line belongs to both halves.
fn same_half(start: Int, end: Int, length: Int, whole: Int) -> (Int, Int) {
  reach = min((whole + length) / 2, whole)
  if start + end < whole { return (0, reach) }

  (if start + end > whole { whole - reach } else { 0 }, whole)
}

fn Puzzle.rules(self, sizes: [Extent]) -> List<Rule> {
  claim every places: List<Rect> {
    if places.size == Spot.all.size {
      are_kept = every rule in result { packing.is_kept(rule, places) }
      if @contact == 0 {
        are_kept == @has_apart(places)
      } else {
        not are_kept or @has_apart(places)
      }
    }
  }

  apart = @pairs(sizes).map(((one, other)) => packing.apart(Int(one), Int(other)))
  if @contact == 0 { return apart }

  packing.touching(Int(Spot.captions), Int(Spot.interpreter), @contact) + apart
}

// The spots that have to be apart. The largest come first, since they're the likeliest not to fit.
fn Puzzle.pairs(self, sizes: [Extent]) -> List<(Spot, Spot)> {
  claim every pair in result { @grants.keeps_apart(pair.0, pair.1) }
  claim every one: Spot {
    every other: Spot {
      if @grants.keeps_apart(one, other) { result.has((one, other)) or result.has((other, one)) }
    }
  }

  spots = Spot.all.sorted_by(spot => (not spot.is_sharing, -sizes[Int(spot)].area()))
  var pairs = List<(Spot, Spot)>()
  for done, later in spots {
    invariant every pair in pairs { @grants.keeps_apart(pair.0, pair.1) }
    invariant every one in spots[..done] {
      every other in spots[..done] {
        if @grants.keeps_apart(one, other) { pairs.has((one, other)) or pairs.has((other, one)) }
      }
    }

    pairs.extend(
      spots[..done]
        .filter(earlier => @grants.keeps_apart(earlier, later))
        .map(earlier => (earlier, later))
    )
  }

  pairs
}

// Goes down her priorities, with slides shared.
pub fn grant_by_priority(plan: Arrangement, wanted: Needs) -> Grants {
  claim result.deny_only_the_impossible(plan.screen(), wanted)

  var asked = Puzzle(plan, wanted, grants.all_left_out)
  for done, block in wanted.priorities {
    invariant asked == Puzzle(plan, wanted, asked.grants.sharing.only(wanted.priorities[..done]))
    invariant every rank in 0..done {
      asked.grants.sharing.is_best_for(rank, plan.screen(), wanted)
    }

    asked.grant(grants.spot_of(block, true))
  }

  asked.grants.sharing
}

// It leaves out the captions' contact with the interpreter, which is only tested.
pub spec fn Puzzle.is_placing(self, places: [Rect], sizes: [Extent]) -> Bool {
  places.size == Spot.all.size
    and sizes.size == Spot.all.size
    and @has_apart(places)
    and every spot: Spot {
      (rect, size) = (places[Int(spot)], sizes[Int(spot)])
      rect.extent() == size and rect.is_inside(@tethers[Int(spot)].bounds(size, @plan.screen()))
    }
}

pub spec fn Puzzle.has_apart(self, places: [Rect]) -> Bool {
  require places.size == Spot.all.size

  every one: Spot {
    every other: Spot {
      if @grants.keeps_apart(one, other) { places[Int(one)].is_apart_from(places[Int(other)]) }
    }
  }
}

pub spec fn Puzzle.is_met_by(self, rival: Arrangement) -> Bool {
  rival.screen() == @plan.screen()
    and @grants.are_met(rival, @wanted, true)
    and @grants.are_met(rival, @wanted, false)
    and every spot: Spot {
      match @tethers[Int(spot)] {
        :free => true
        :pinned(rect) => @grants.has(spot) and rival.drawn(spot.block, spot.is_sharing) == rect
        :in_quarter_of(_) => false
      }
    }
}

// A block that has been granted a place is on the screen, at her minimum or more, and on its pin.
pub spec fn Puzzle.allows(self, spot: Spot, rect: Rect) -> Bool {
  if @grants.has(spot) {
    rect.is_on(@plan.screen())
      and rect.extent().holds(@wanted.least(spot.block))
      and if @tethers[Int(spot)] is :pinned(pin) { rect == pin } else { true }
  } else {
    true
  }
}
