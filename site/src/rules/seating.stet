// Decides whose faces are shown, and who is only counted.
import ./geometry { Extent, Rect }
import ./meeting { Person }

pub data Face { key person: Person, rect: Rect }

// `counter` is the gallery's tile that says how many aren't shown.
pub data Seating { faces: List<Face>, overflow: List<Person>, counter: Rect? }

// The size of the speaker's tile, if they have one.
pub fn Seating.speaker(self) -> Extent? { @faces.first()?.rect.extent() }

// The speaker, who's first in `present`, has the spotlight if there is one, and otherwise the
// first place in the gallery.
pub fn seat(present: [Person], spotlight: Rect?, gallery: Rect?, least: Extent) -> Seating {
  require is_face_shaped(least)
  claim result.faces.map(face => face.person) + result.overflow == present
  claim every face in result.faces { face.rect == spotlight or is_within(face.rect, gallery) }
  claim if result.counter is some(rect) { is_within(rect, gallery) }
  claim every face in result.faces { face.rect == spotlight or face.rect.extent().holds(least) }
  claim if are_apart(spotlight, gallery) { result.hides_nobody() }
  claim result.overflow.is_empty() == (present.size <= places(spotlight, gallery, least))

  // In a crowd, the counter is all that takes a place from a face.
  claim if not result.overflow.is_empty() {
    result.faces.size + (if result.counter is none { 0 } else { 1 })
      == places(spotlight, gallery, least)
  }

  claim (result.counter is not none)
    == (not result.overflow.is_empty() and places(spotlight, gallery, least) > 1)

  // No crowd leaves the speaker smaller than `smallest_speaker` says, and a full gallery gives just
  // that.
  spec smallest = smallest_speaker(spotlight, gallery, least)
  claim if present.size > 0 and smallest is some(size) {
    result.speaker() is some(tile) and tile.holds(size)
  }

  claim if not result.overflow.is_empty() { result.speaker() == smallest }

  var seats = List<Rect>()
  var counter: Rect? = none
  if spotlight is some(rect) { seats.push(rect) }
  if gallery is some(area) {
    waiting = present.size - seats.size
    var cells = grid(area, min(waiting, capacity(area, least)), least)

    // A lone cell is better spent on the speaker's face than on a number.
    if cells.size < waiting and seats.size + cells.size > 1 { counter = cells.pop() }
    seats.extend(cells)
  }

  shown = min(seats.size, present.size)
  faces = List.filled_by(shown, at => Face { person: present[at], rect: seats[at] })
  Seating { faces, overflow: present[shown..], counter }
}

// The size of the speaker's tile once the gallery is full, which is the smallest that it gets.
pub fn smallest_speaker(spotlight: Rect?, gallery: Rect?, least: Extent) -> Extent? {
  require least.width > 0 and least.height > 0
  claim never panics
  claim terminates

  if spotlight is some(rect) { return rect.extent() }

  area = try gallery
  if not area.extent().holds(least) { return none }

  cell_size(area, area.width / least.width, area.height / least.height)
}

// No face is under another, or under the counter.
pub spec fn Seating.hides_nobody(self) -> Bool {
  every later, face in @faces {
    are_apart(face.rect, @counter)
      and every earlier in 0..later { @faces[earlier].rect.is_apart_from(face.rect) }
  }
}

spec fn are_apart(tile: Rect?, other: Rect?) -> Bool {
  if tile is some(one) and other is some(two) { one.is_apart_from(two) } else { true }
}

// How many faces there's room for, in rows and columns at her minimum.
pub spec fn places(spotlight: Rect?, gallery: Rect?, least: Extent) -> Int {
  own = if spotlight is none { 0 } else { 1 }
  area = gallery else return own
  own + max(area.width / least.width, 0) * max(area.height / least.height, 0)
}

pub spec fn is_within(rect: Rect, area: Rect?) -> Bool {
  area is some(outer) and rect.is_inside(outer)
}

pub fn capacity(area: Rect, least: Extent) -> Int {
  require least.width > 0 and least.height > 0
  claim never panics
  claim terminates

  (area.width / least.width) * (area.height / least.height)
}

// Cuts an area into `count` equal cells, in reading order.
fn grid(area: Rect, count: Int, least: Extent) -> List<Rect> {
  proved require is_face_shaped(least) and count <= capacity(area, least)
  claim every cell in result { cell.is_inside(area) and cell.extent().holds(least) }
  claim every later, cell in result {
    every earlier in 0..later { result[earlier].is_apart_from(cell) }
  }

  claim result.size == if count > 0 and area.extent().holds(least) { count } else { 0 }
  claim if result.size > 0 and smallest_speaker(none, area, least) is some(size) {
    result[0].extent().holds(size) and (count < capacity(area, least) or result[0].extent() == size)
  }

  if count <= 0 or area.width <= 0 or area.height <= 0 { return [] }

  columns = best_columns(area, count, least)
  rows = count.ceil_div(columns)
  prove area.width / columns >= area.width / (area.width / least.width)
  prove area.height / rows >= area.height / (area.height / least.height)
  prove if count == capacity(area, least) {
    columns == area.width / least.width and rows == area.height / least.height
  }

  cell = cell_size(area, columns, rows)
  left = area.x + (area.width - columns * cell.width) / 2
  top = area.y + (area.height - rows * cell.height) / 2
  List.filled_by(
    count,
    at => cell.at(left + at % columns * cell.width, top + at / columns * cell.height),
  )
}

// A camera's picture is neither taller than it's wide, nor a thin strip.
fn is_face_shaped(size: Extent) -> Bool { 0 < size.height <= size.width <= 2 * size.height }

fn cell_size(area: Rect, columns: Int, rows: Int) -> Extent {
  (across, down) = (area.width / columns, area.height / rows)
  Extent { width: min(across, 2 * down), height: min(down, across) }
}

// The number of columns that makes the faces largest.
fn best_columns(area: Rect, count: Int, least: Extent) -> Int {
  proved require least.width > 0 and least.height > 0 and area.extent().holds(least)
  proved require 1 <= count <= capacity(area, least)
  claim result >= 1

  // There are never more columns or rows than a full gallery has.
  claim result <= area.width / least.width and count.ceil_div(result) <= area.height / least.height

  var best = 1, best_scale = 0

  // This many columns keep each face at its minimum, and the best does no worse.
  spec enough = min(count, area.width / least.width)
  prove area.width / enough >= least.width
  prove area.height / count.ceil_div(enough) >= least.height
  for columns in 1..=count {
    invariant best_scale <= area.width / best * least.height
    invariant best_scale <= area.height / count.ceil_div(best) * least.width
    invariant columns <= enough or best_scale >= least.width * least.height

    (across, down) = (area.width / columns, area.height / count.ceil_div(columns))
    scale = min(across * least.height, down * least.width)
    if scale > best_scale { (best, best_scale) = (columns, scale) }
  }

  best
}
