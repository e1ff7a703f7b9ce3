// Finds room for a block among those that have been placed already. The free space is cut into
// rooms, the block is fitted into each that's large enough, and the least disturbing place wins.
// That's the rule for every block but the active interpreter, who has active_interpreter.stet.
import ./geometry { Extent, Rect }

pub fn is_free(rect: Rect, screen: Extent, taken: [Rect]) -> Bool {
  rect.is_on(screen) and taken.all(other => rect.is_apart_from(other))
}

// The free place that disturbs `wish` least and is no smaller than `least`, if there is one.
pub fn nearest_free(wish: Rect, least: Extent, screen: Extent, taken: [Rect]) -> Rect? {
  require least.width > 0 and least.height > 0
  claim if result is some(rect) { is_free(rect, screen, taken) and rect.extent().holds(least) }
  claim if is_free(wish, screen, taken) and wish.extent().holds(least) { result == wish }
  claim if result is some(rect) { is_no_larger(rect, wish, least) }
  claim every rival: Rect {
    if is_free(rival, screen, taken) and rival.extent().holds(least) {
      result is some(rect) and disturbance(wish, rect) <= disturbance(wish, rival)
    }
  }

  if is_free(wish, screen, taken) and wish.extent().holds(least) { return wish }

  rooms_for(least, screen, taken)
    .map(room => squeeze(wish, least, room))
    .min_by(place => disturbance(wish, place))
}

// Losing size counts for more than moving does. A block that's only trimmed hasn't moved.
pub fn disturbance(wish: Rect, rect: Rect) -> Int {
  lost = max(wish.width - rect.width, 0) + max(wish.height - rect.height, 0)
  rect.overhang(wish) + 3 * lost
}

// Keeping a pixel costs at most one of moving, so a block keeps all that the room has space for.
fn squeeze(wish: Rect, least: Extent, room: Rect) -> Rect {
  require least.width > 0 and least.height > 0 and room.extent().holds(least)
  claim result.is_inside(room)
    and result.extent().holds(least)
    and is_no_larger(result, wish, least)
  claim every rival: Rect {
    if rival.is_inside(room) and rival.extent().holds(least) {
      disturbance(wish, result) <= disturbance(wish, rival)
    }
  }

  width = min(max(wish.width, least.width), room.width)
  height = min(max(wish.height, least.height), room.height)
  x = wish.x.clamp(room.x, room.right() - width)
  Rect(x, wish.y.clamp(room.y, room.bottom() - height), width, height)
}

// Places of this size in the top left and bottom right corners of each gap. Whatever side of
// something a free place is on, it can be pushed further that way into one of these.
pub fn corners(size: Extent, screen: Extent, taken: [Rect]) -> List<Rect> {
  require size.width > 0 and size.height > 0
  claim every corner in result { is_free(corner, screen, taken) and corner.extent() == size }
  claim every rect: Rect {
    every other: Rect {
      if is_free(rect, screen, taken) and rect.extent().holds(size) and rect.is_apart_from(other) {
        any corner in result { corner.is_apart_from(other) }
      }
    }
  }

  rooms = rooms_for(size, screen, taken)
  rooms.map(room => size.at(room.x, room.y))
    + rooms.map(room => size.at(room.right() - size.width, room.bottom() - size.height))
}

pub fn rooms_for(least: Extent, screen: Extent, taken: [Rect]) -> List<Rect> {
  free_rooms(screen, taken).filter(room => room.extent().holds(least))
}

// The rooms overlap each other, so that any free rectangle lies wholly within one of them.
fn free_rooms(screen: Extent, taken: [Rect]) -> List<Rect> {
  claim every room in result { is_free(room, screen, taken) }
  claim covers_free_space(result, screen, taken)

  var rooms: List<Rect> = [screen.at(0, 0)]
  for done, obstacle in taken {
    // Rooms only get smaller, so they stay clear of the obstacles before this one.
    invariant every room in rooms { is_free(room, screen, taken[..done]) }

    rooms = rooms.flat_map(room => rooms_around(obstacle, room))
  }

  rooms
}

fn rooms_around(obstacle: Rect, room: Rect) -> List<Rect> {
  claim every part in result { part.is_inside(room) and part.is_apart_from(obstacle) }
  claim every rect: Rect {
    if rect.width > 0
        and rect.height > 0
        and rect.is_inside(room)
        and rect.is_apart_from(obstacle) {
      is_in_one(rect, result)
    }
  }

  if room.is_apart_from(obstacle) { return [room] }

  // Only the part of the obstacle that's in the room counts.
  (left, right) = (max(obstacle.x, room.x), min(obstacle.right(), room.right()))
  (top, bottom) = (max(obstacle.y, room.y), min(obstacle.bottom(), room.bottom()))
  sides = [
    Rect { ..room, width: left - room.x },
    Rect { ..room, height: top - room.y },
    Rect { ..room, x: right, width: room.right() - right },
    Rect { ..room, y: bottom, height: room.bottom() - bottom },
  ]
  sides.filter(side => side.width > 0 and side.height > 0)
}

// The rest of this file is only for the claims.

// It's no wider or taller than `wish`, except to reach `least`.
pub spec fn is_no_larger(rect: Rect, wish: Rect, least: Extent) -> Bool {
  rect.width <= max(wish.width, least.width) and rect.height <= max(wish.height, least.height)
}

spec fn covers_free_space(rooms: [Rect], screen: Extent, taken: [Rect]) -> Bool {
  every rect: Rect {
    if rect.width > 0 and rect.height > 0 and is_free(rect, screen, taken) {
      is_in_one(rect, rooms)
    }
  }
}

spec fn is_in_one(rect: Rect, rooms: [Rect]) -> Bool {
  any room in rooms { rect.is_inside(room) }
}
