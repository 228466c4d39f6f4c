// Places the traditions' labels in the window, clear of the dancers.
import shading { Vec2, vec2 }
import ../life/prairie { ring_radius }
import ../picture/camera { Camera, scale_at, to_picture }
import ./placing { Area }

const name_tag_pixels: F32 = 18

// All that a male can cover as he dances or fights at a ring, with his name over him. Keeping clear
// of that, and not just of his body, lets a label stand still.
pub fn around_dancer(ring: Vec2, camera: Camera) -> Area {
  top = camera.to_window(to_picture(ring - vec2(0, ring_radius), height: 1.9)).y - name_tag_pixels
  bottom = camera.to_window(to_picture(ring + vec2(0, ring_radius))).y
  Area {
    center: vec2(camera.to_window(to_picture(ring)).x, (top + bottom) / 2),
    size: vec2(4.8 * scale_at(ring) * camera.pixels_per_unit(), bottom - top),
  }
}

pub fn around_decoy(at: Vec2, camera: Camera) -> Area {
  Area {
    center: camera.to_window(to_picture(at, height: 0.45)),
    size: vec2(1.4, 1.1) * (scale_at(at) * camera.pixels_per_unit()),
  }
}

// A label's size is in pixels, and the middle of its ground is on the ground.
pub data Sign { ground: Vec2, size: Vec2 }

// Where each label goes. It's left out if its ground is out of view, or the window has no room.
pub fn arrange(signs: [Sign], take taken: List<Area>, camera: Camera) -> List<Area?> {
  window = Area { center: camera.window / 2, size: camera.window }
  var places = List<Area?>()
  for sign in signs {
    foot = camera.to_window(to_picture(sign.ground + vec2(0, -6), height: 1.5))
    wanted = Area { center: foot - vec2(0, sign.size.y / 2), size: sign.size }
    place = if window.overlaps(wanted) { placing.find_room(wanted, taken, window) } else { none }
    if place is some(area) { taken.push(area) }
    places.push(place)
  }

  places
}
