// Finds room for a label, or for the birds.
import shading { Vec2, vec2 }

pub data Area { center: Vec2, size: Vec2 }

pub fn Area.between(top_left: Vec2, bottom_right: Vec2) -> Area {
  Area { center: (top_left + bottom_right) / 2, size: bottom_right - top_left }
}

pub fn Area.top_left(self) -> Vec2 { @center - @size / 2 }
pub fn Area.bottom_right(self) -> Vec2 { @center + @size / 2 }

pub fn Area.overlaps(self, other: Area) -> Bool {
  (apart, reach) = (@center - other.center, (@size + other.size) / 2)
  apart.x.abs() < reach.x and apart.y.abs() < reach.y
}

pub fn Area.contains(self, other: Area) -> Bool {
  (apart, spare) = (@center - other.center, (@size - other.size) / 2)
  apart.x.abs() <= spare.x and apart.y.abs() <= spare.y
}

// The smallest area that holds them all.
pub fn around(areas: [Area]) -> Area {
  var from = areas[0].top_left(), to = areas[0].bottom_right()
  for area in areas {
    (from, to) = (from.min(area.top_left()), to.max(area.bottom_right()))
  }

  Area.between(from, to)
}

// The nearest place to the one that's wanted which is within bounds and clear of all that's taken.
// Across and down, it's either where it was wanted or just beside something, so only those are
// tried.
pub fn find_room(wanted: Area, taken: [Area], bounds: Area) -> Area? {
  claim if result is some(room) {
    bounds.contains(room) and every other in taken { not room.overlaps(other) }
  }

  // The margin is more than rounding can take away.
  padded = wanted.size + vec2(1, 1) * (wanted.size.y / 10)
  var stops: List<Vec2> = [wanted.center]
  for side in [F32(-0.5), 0.5] {
    stops.push(bounds.center + (bounds.size - padded) * side)
    for other in taken { stops.push(other.center + (other.size + padded) * side) }
  }

  var best: Area? = none, least = bounds.size.length() + (bounds.center - wanted.center).length()
  for across in stops {
    for down in stops {
      room = Area { center: vec2(across.x, down.y), size: wanted.size }
      distance = (room.center - wanted.center).length()
      if distance < least and bounds.contains(room) and not taken.any(one => room.overlaps(one)) {
        (best, least) = (room, distance)
      }
    }
  }

  best
}

// The largest area within bounds that's clear of all that's taken, and at least `breadth` each way
// if any is. Each of its sides is on the bounds, or a pixel from something, so only those are
// tried.
pub fn largest_room(taken: [Area], bounds: Area, breadth: F32) -> Area? {
  claim if result is some(room) {
    every other in taken { not room.overlaps(other) }
  }

  starts = [bounds.top_left()] + taken.map(other => bounds.top_left().max(other.bottom_right() + 1))
  ends =
    [bounds.bottom_right()] + taken.map(other => bounds.bottom_right().min(other.top_left() - 1))
  bottom_rights = corners(ends)
  var best: Area? = none, most = (F32(0), F32(0))
  for start in corners(starts) {
    for end in bottom_rights {
      room = Area.between(start, end)
      worth = (min(min(room.size.x, room.size.y), breadth), room.size.x * room.size.y)
      if worth > most and not taken.any(other => room.overlaps(other)) {
        (best, most) = (room, worth)
      }
    }
  }

  best
}

// Each point that has the x of one of these and the y of one.
fn corners(points: [Vec2]) -> List<Vec2> {
  points.flat_map(across => points.map(down => vec2(across.x, down.y)))
}
