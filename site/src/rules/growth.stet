// Hands out a layout's spare room.
import ./arrangement { Arrangement }
import ./geometry { Extent, Rect }
import ./grants { Spot }
import ./puzzle { Puzzle }

// The gallery gains a face while the others gain this percentage of their minimums.
const percent_a_face = 10

// The pixels that a block gains in a turn while gaps are filled. Long strides cross a wide gap in
// few turns, and the last has to be 1, so that no pixel is left. Others would give other layouts.
const strides = [64, 16, 4, 1]

// The way that the gallery would rather grow.
pub type Shape = square | wide | tall

// An answer to a puzzle, whose blocks can go on growing.
pub type Draft { pub readonly puzzle: Puzzle, places: List<Rect> }
  claim @places.size == Spot.all.size and @puzzle.has_apart(@places)
  claim every spot: Spot { @puzzle.allows(spot, @places[Int(spot)]) }
  claim @puzzle.grants.keeps_own_places()

// Every block starts at its minimum.
pub fn start(asked: Puzzle) -> Draft? {
  proved require asked.grants.keeps_own_places()

  Draft { puzzle: asked, places: try asked.solve(asked.least_sizes()) }
}

// The same places, as an answer to a puzzle that pins none of them.
pub fn Draft.unpinned(self, loose: Puzzle) -> Draft {
  proved require loose.plan == @puzzle.plan and loose.wanted == @puzzle.wanted
  proved require every spot: Spot { loose.tethers[Int(spot)] is not :pinned(_) }

  Draft { ..self, puzzle: loose.with_grants(@puzzle.grants) }
}

// Takes back what a block that isn't pinned has gained.
pub fn Draft.shrink(edit self, spot: Spot) {
  proved require @puzzle.grants.has(spot) and @puzzle.tethers[Int(spot)] is not :pinned(_)

  rect = @place(spot)
  @places[Int(spot)] = @puzzle.wanted.least(spot.block).at(rect.x, rect.y)
}

pub fn Draft.place(self, spot: Spot) -> Rect { @places[Int(spot)] }

// A block that's left out stays as she drew it.
pub fn Draft.drawing(self) -> Arrangement {
  claim result.screen() == @puzzle.plan.screen()
  claim every spot: Spot {
    if @puzzle.grants.has(spot) { result.drawn(spot.block, spot.is_sharing) == @place(spot) }
  }

  claim every is_sharing: Bool { @puzzle.grants.are_met(result, @puzzle.wanted, is_sharing) }

  var plan = @puzzle.plan
  for spot in Spot.all {
    if @puzzle.grants.has(spot) { plan.draw(spot.block, spot.is_sharing, @place(spot)) }
  }

  plan
}

// What's in use with slides, plus what's in use without them. The second interpreter's place
// doesn't count, since it's empty for most of a meeting.
pub fn Draft.area_used(self) -> Int {
  Spot.all
    .filter(spot => spot != :partner)
    .sum(spot => @place(spot).extent().area() * if spot.block.is_anchor() { 2 } else { 1 })
}

// The blocks take turns to grow by the same percentage of their minimums, and are rearranged
// whenever that helps. One that can't grow drops out. Then they fill what's left.
pub fn Draft.grow(edit self, spots: [Spot], shape: Shape) {
  var growing = spots.filter(spot => @puzzle.grants.has(spot)), percent = 1
  while not growing.is_empty() {
    var going_on = List<Spot>()
    for spot in growing {
      if @take_turn(spot, percent, shape) { going_on.push(spot) }
    }

    growing = going_on
    percent = next_percent(percent)
  }

  @fill(spots)
}

// Each round asks for about a fifth more than the last. The first rounds are small, so that a tight
// screen is shared out evenly, and yet the largest window takes about 40 rounds and not thousands.
fn next_percent(percent: Int) -> Int { percent + 1 + percent / 5 }

// Returns false if the block can't keep up.
fn Draft.take_turn(edit self, spot: Spot, percent: Int, shape: Shape) -> Bool {
  least = @puzzle.wanted.least(spot.block)
  if spot.block != :gallery {
    scale = 100 + percent
    (width, height) = ((least.width * scale).ceil_div(100), (least.height * scale).ceil_div(100))
    if @enlarge(spot, width, height) { return true }

    // It still gains what it can from this turn.
    _ = @stretch(spot, width, 0) or @stretch(spot, 0, height)
    return false
  }

  (columns, rows) = (@place(spot).width / least.width, @place(spot).height / least.height)
  if columns * rows > percent.ceil_div(percent_a_face) { return true }

  (wider, taller) = ((columns + 1) * least.width, (rows + 1) * least.height)
  if shape == :wide or (shape == :square and columns <= rows) {
    @enlarge(spot, wider, 0) or @enlarge(spot, 0, taller)
  } else {
    @enlarge(spot, 0, taller) or @enlarge(spot, wider, 0)
  }
}

// The blocks take turns to get wider and taller, until none can by even a pixel. Returns whether
// any did.
pub fn Draft.fill(edit self, spots: [Spot]) -> ignorable Bool {
  var has_grown = false
  for stride in strides {
    while @stretch_each(spots, stride) { has_grown = true }
  }

  has_grown
}

fn Draft.stretch_each(edit self, spots: [Spot], stride: Int) -> Bool {
  var has_grown = false
  for spot in spots {
    if not @puzzle.grants.has(spot) { continue }
    if @stretch(spot, @place(spot).width + stride, 0) { has_grown = true }
    if @stretch(spot, 0, @place(spot).height + stride) { has_grown = true }
  }

  has_grown
}

// Makes a block at least this large, if any layout has room for that.
fn Draft.enlarge(edit self, spot: Spot, width: Int, height: Int) -> Bool {
  if @stretch(spot, width, height) { return true }

  @places = @puzzle.solve(@sizes_with(spot, width, height)) else return false
  true
}

// Makes a block at least this large, if the others only have to slide aside.
fn Draft.stretch(edit self, spot: Spot, width: Int, height: Int) -> Bool {
  @places = @puzzle.solve_like(@places, @sizes_with(spot, width, height)) else return false
  true
}

fn Draft.sizes_with(self, spot: Spot, width: Int, height: Int) -> List<Extent> {
  var sizes = @places.map(rect => rect.extent())
  rect = @place(spot)
  sizes[Int(spot)] = Extent { width: max(rect.width, width), height: max(rect.height, height) }
  sizes
}
