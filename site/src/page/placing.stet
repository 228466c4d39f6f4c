// Finds room for a label.
import shading { Vec2, vec2 }

pub data Area { center: Vec2, size: Vec2 }

pub fn Area.overlaps(self, other: Area) -> Bool {
  (apart, reach) = (@center - other.center, (@size + other.size) / 2)
  apart.x.abs() < reach.x and apart.y.abs() < reach.y
}

pub fn Area.contains(self, other: Area) -> Bool {
  (apart, spare) = (@center - other.center, (@size - other.size) / 2)
  apart.x.abs() <= spare.x and apart.y.abs() <= spare.y
}

// The nearest place to the one that's wanted which is within bounds and clear of all that's taken.
// Across and down, it's either where it was wanted or just beside something, so only those are
// tried.
pub fn find_room(wanted: Area, taken: [Area], bounds: Area) -> Area? {
  claim if result is some(room) {
    bounds.contains(room) and every other in taken { not room.overlaps(other) }
  }

  // The margin is more than rounding can take away.
  padded = wanted.size + vec2(1, 1) * (wanted.size.y / 10)
  var stops: List<Vec2> = [wanted.center]
  for side in [F32(-0.5), 0.5] {
    stops.push(bounds.center + (bounds.size - padded) * side)
    for other in taken { stops.push(other.center + (other.size + padded) * side) }
  }

  var best: Area? = none, least = bounds.size.length() + (bounds.center - wanted.center).length()
  for across in stops {
    for down in stops {
      room = Area { center: vec2(across.x, down.y), size: wanted.size }
      distance = (room.center - wanted.center).length()
      if distance < least and bounds.contains(room) and not taken.any(one => room.overlaps(one)) {
        (best, least) = (room, distance)
      }
    }
  }

  best
}
