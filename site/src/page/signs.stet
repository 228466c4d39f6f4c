// Places the traditions' labels in the window, clear of the dancers.
import shading { Vec2, vec2 }
import ../picture/camera { Camera, to_picture }
import ./outlines
import ./placing { Area }

// A label's size is in pixels, and the middle of its ground is on the ground.
pub data Sign { ground: Vec2, size: Vec2 }

// Where each label goes. It's left out if the middle of its ground is out of view, or the window
// has no room. Seen from close by, the rings can fill the window, and then it keeps clear of just
// the males as they stand. They move in every frame, so they're only asked for then.
pub fn arrange(
  signs: [Sign],
  take taken: List<Area>,
  rings: [Area],
  males: fn() -> List<Area>,
  camera: Camera,
) -> List<Area?> {
  var places = List<Area?>()
  for sign in signs {
    place = if outlines.is_in_view(sign.ground, camera) {
      room_for(sign, taken, rings, camera) else room_for(sign, taken, males(), camera)
    } else {
      none
    }

    if place is some(area) { taken.push(area) }
    places.push(place)
  }

  places
}

fn room_for(sign: Sign, taken: [Area], dancers: [Area], camera: Camera) -> Area? {
  foot = camera.to_window(to_picture(sign.ground + vec2(0, -6), height: 1.5))
  wanted = Area { center: foot - vec2(0, sign.size.y / 2), size: sign.size }
  placing.find_room(wanted, taken + dancers, outlines.of_window(camera))
}
