// The rules that a layout has to keep, put in a form that packing.stet can solve.
import ./geometry { Extent, Rect }
import ./grants { Grants, Spot }
import ./needs { Needs }
import ./packing { Link, Piece, Rule }

// Lists of sizes and places have one for each spot, in the order of `Spot.all`.
pub data Puzzle { screen: Extent, grants: Grants }

// A block that's left out takes no room.
pub fn Puzzle.least_sizes(self, wanted: Needs) -> List<Extent> {
  Spot.all.map(spot => if @grants.of(spot) == :left_out {
    Extent { width: 0, height: 0 }
  } else {
    wanted.least(spot.block)
  })
}

pub fn Puzzle.solve(self, sizes: [Extent]) -> List<Rect>? {
  packing.solve(sizes.map(size => Piece { size, within: @screen.at(0, 0) }), @rules(sizes))
}

// The largest blocks come first, since they're the likeliest not to fit.
fn Puzzle.rules(self, sizes: [Extent]) -> List<Rule> {
  spots = Spot.all.sorted_by(
    spot => (not spot.is_sharing, -sizes[Int(spot)].width * sizes[Int(spot)].height)
  )
  var rules = List<Rule>()
  for at, one in spots {
    for other in spots[..at] {
      if @grants.keeps_apart(one, other) { rules.push(packing.apart(Int(other), Int(one))) }
    }
  }

  rules
}

pub fn fits(granted: Grants, screen: Extent, wanted: Needs) -> Bool {
  asked = Puzzle { screen, grants: granted }
  asked.solve(asked.least_sizes(wanted)) is not none
}

// Goes down her priorities, with slides shared.
pub fn grant_by_priority(screen: Extent, wanted: Needs) -> Grants {
  var granted = Grants {}
  for block in wanted.priorities {
    granted = granted.with_best(grants.spot_of(block, true), trial => fits(trial, screen, wanted))
  }

  granted
}
