// Lays out a spring's map, which is seen from above and measured as the ground is.
import shading { Vec2, vec2 }
import ../life/annals { Ground, Spring, Tally, ground_radius }
import ./placing { Area }

// This has room for every thicket, and for a ground at any site.
const bounds = Area { center: vec2(0, -1.5), size: vec2(60, 48) }

// Numbers this tall can't touch, however close their rings are.
pub const text_height: F32 = 2.4

// So a disc's area is in proportion to its matings.
pub fn radius(tally: Tally) -> F32 { F32(tally.matings).sqrt() }

pub data Name { ground: Ground, area: Area }

// A name goes just above its ground, or as near to there as the discs and the other names allow.
// There's always room, since the map can grow downward by a line for each name.
pub fn names(spring: Spring) -> List<Name> {
  sheet = lengthened(F32(spring.grounds.size) * text_height * 3)
  var placed = List<Name>()
  var taken = spring.tallies.map(tally => Area {
    center: tally.ring,
    size: vec2(2, 2) * max(radius(tally), text_height * 0.6),
  })

  for ground in spring.grounds {
    size = vec2(F32(ground.name().size) * 0.6, 1.25) * text_height
    wanted = Area { center: ground.center - vec2(0, ground_radius + size.y / 2), size }
    area = placing.find_room(wanted, taken, sheet) else panic("a map has no room for a name")
    taken.push(area)
    placed.push(Name { ground, area })
  }

  placed
}

fn lengthened(by_how_much: F32) -> Area {
  Area {
    center: bounds.center + vec2(0, by_how_much / 2),
    size: bounds.size + vec2(0, by_how_much),
  }
}

// The part of the ground that a map with these names shows.
pub fn frame(names: [Name]) -> Area {
  var overhang: F32 = 0
  for name in names {
    overhang = max(overhang, name.area.center.y + text_height - bounds.center.y - bounds.size.y / 2)
  }

  lengthened(overhang)
}

// The point on its ground's outline that's nearest to a name.
pub fn Name.anchor(self) -> Vec2 {
  @ground.center + (@area.center - @ground.center).normalize_or_zero() * ground_radius
}
