// What pulling on a block does to it.
import ./geometry { Extent, Rect }

pub const grid = 10

// Along each axis a grip holds the near edge (-1), the far edge (1) or neither.
pub table Grip | across: Int | down: Int {
  body         | 0           | 0
  top          | 0           | -1
  right        | 1           | 0
  bottom       | 0           | 1
  left         | -1          | 0
  top_left     | -1          | -1
  top_right    | 1           | -1
  bottom_right | 1           | 1
  bottom_left  | -1          | 1
}

// The block snaps to the grid, and stops at its minimum and at the edges of the screen.
pub fn Grip.pull(self, rect: Rect, dx: Int, dy: Int, least: Extent, screen: Extent) -> Rect {
  if self == :body {
    return rect.extent().at(shift(rect.x, dx), shift(rect.y, dy)).kept_on(screen, least)
  }

  (x, width) = pull_edge(@across, rect.x, rect.right(), dx, least.width, screen.width)
  (y, height) = pull_edge(@down, rect.y, rect.bottom(), dy, least.height, screen.height)
  Rect(x, y, width, height).kept_on(screen, least)
}

// Returns the new start and length.
fn pull_edge(edge: Int, near: Int, far: Int, distance: Int, least: Int, limit: Int) -> (Int, Int) {
  start = if edge < 0 { min(max(shift(near, distance), 0), far - least) } else { near }
  end = if edge > 0 { max(min(shift(far, distance), limit), near + least) } else { far }
  (start, end - start)
}

// An edge that has hardly been pulled stays put, even if it's off the grid.
fn shift(position: Int, distance: Int) -> Int {
  if distance.abs() < grid / 2 { return position }

  (position + distance + grid / 2).floor_div(grid) * grid
}
