// Decides whose faces are shown, and who is only counted.
import ./geometry { Extent, Rect }
import ./meeting { Person }

pub data Face { key person: Person, rect: Rect }

// `counter` is the gallery's tile that says how many aren't shown.
pub data Seating { faces: List<Face>, overflow: List<Person>, counter: Rect? }

// The size of the speaker's tile, if they have one.
pub fn Seating.speaker(self) -> Extent? { @faces.first()?.rect.extent() }

// The speaker, who's first in `present`, has the spotlight if there is one, and otherwise the
// first place in the gallery.
pub fn seat(present: [Person], spotlight: Rect?, gallery: Rect?, least: Extent) -> Seating {
  require least.width > 0 and least.height > 0
  claim result.faces.map(face => face.person) + result.overflow == present
  claim every face in result.faces { face.rect == spotlight or is_within(face.rect, gallery) }
  claim if result.counter is some(rect) { is_within(rect, gallery) }

  var seats = List<Rect>()
  var counter: Rect? = none
  if spotlight is some(rect) { seats.push(rect) }
  if gallery is some(area) {
    waiting = present.size - seats.size
    var cells = grid(area, min(waiting, capacity(area, least)), least)

    // A lone cell is better spent on the speaker's face than on a number.
    if cells.size < waiting and seats.size + cells.size > 1 { counter = cells.pop() }
    seats.extend(cells)
  }

  shown = min(seats.size, present.size)
  faces = List.filled_by(shown, at => Face { person: present[at], rect: seats[at] })
  Seating { faces, overflow: present[shown..], counter }
}

// The size of the speaker's tile once the gallery is full, which is the smallest that it gets.
pub fn smallest_speaker(spotlight: Rect?, gallery: Rect?, least: Extent) -> Extent? {
  if spotlight is some(rect) { return rect.extent() }

  area = try gallery
  if not area.extent().holds(least) { return none }

  cell_size(area, area.width / least.width, area.height / least.height)
}

pub spec fn is_within(rect: Rect, area: Rect?) -> Bool {
  area is some(outer) and rect.is_inside(outer)
}

pub fn capacity(area: Rect, least: Extent) -> Int {
  (area.width / least.width) * (area.height / least.height)
}

// Cuts an area into `count` equal cells, in reading order.
fn grid(area: Rect, count: Int, least: Extent) -> List<Rect> {
  claim every cell in result { cell.is_inside(area) }

  if count <= 0 or area.width <= 0 or area.height <= 0 { return [] }

  columns = best_columns(area, count, least)
  rows = count.ceil_div(columns)
  cell = cell_size(area, columns, rows)
  left = area.x + (area.width - columns * cell.width) / 2
  top = area.y + (area.height - rows * cell.height) / 2
  List.filled_by(
    count,
    at => cell.at(left + at % columns * cell.width, top + at / columns * cell.height),
  )
}

// A camera's picture is neither taller than it's wide, nor a thin strip.
fn cell_size(area: Rect, columns: Int, rows: Int) -> Extent {
  (across, down) = (area.width / columns, area.height / rows)
  Extent { width: min(across, 2 * down), height: min(down, across) }
}

// The number of columns that makes the faces largest.
fn best_columns(area: Rect, count: Int, least: Extent) -> Int {
  claim result >= 1

  var best = 1, best_scale = 0
  for columns in 1..=count {
    (across, down) = (area.width / columns, area.height / count.ceil_div(columns))
    scale = min(across * least.height, down * least.width)
    if scale > best_scale { (best, best_scale) = (columns, scale) }
  }

  best
}
