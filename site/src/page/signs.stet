// Places the traditions' labels in the window, clear of the dancers.
import shading { Vec2, vec2 }
import ../life/body { Body }
import ../life/male { Male }
import ../life/prairie { ring_radius }
import ../picture/camera { Camera, scale_at, to_picture }
import ../picture/poses
import ./placing { Area }

// The most that a name takes, in pixels.
const name_tag = vec2(68, 18)

// All that a male can cover as he dances or fights at a ring, with his name over him. Keeping clear
// of that, and not just of his body, lets a label stand still.
pub fn around_dancer(ring: Vec2, camera: Camera) -> Area {
  top = camera.to_window(to_picture(ring - vec2(0, ring_radius), height: 1.9)).y - name_tag.y
  bottom = camera.to_window(to_picture(ring + vec2(0, ring_radius))).y
  Area {
    center: vec2(camera.to_window(to_picture(ring)).x, (top + bottom) / 2),
    size: vec2(4.8 * scale_at(ring) * camera.pixels_per_unit(), bottom - top),
  }
}

pub fn around_male(male: Male, camera: Camera) -> Area {
  around(male.body, vec2(2, 1.35) * poses.size_of(male), camera)
}

pub fn around_name_tag(male: Male, camera: Camera) -> Area {
  Area { center: camera.to_window(name_tag_foot(male)) - vec2(0, name_tag.y / 2), size: name_tag }
}

// This is a place in the picture.
pub fn name_tag_foot(male: Male) -> Vec2 {
  to_picture(male.body.at, height: male.body.height + 1.7)
}

pub fn around_decoy(at: Vec2, camera: Camera) -> Area {
  around(Body { at, height: -0.1 }, vec2(1.4, 1.1), camera)
}

fn around(body: Body, size: Vec2, camera: Camera) -> Area {
  Area {
    center: camera.to_window(to_picture(body.at, height: body.height + size.y / 2)),
    size: size * (scale_at(body.at) * camera.pixels_per_unit()),
  }
}

// A label's size is in pixels, and the middle of its ground is on the ground.
pub data Sign { ground: Vec2, size: Vec2 }

// Where each label goes. It's left out if the middle of its ground is out of view, or the window
// has no room. Seen from close by, the rings can fill the window, and then it keeps clear of just
// the males as they stand. They move in every frame, so they're only asked for then.
pub fn arrange(
  signs: [Sign],
  take taken: List<Area>,
  rings: [Area],
  males: fn() -> List<Area>,
  camera: Camera,
) -> List<Area?> {
  var places = List<Area?>()
  for sign in signs {
    place = if is_in_view(sign, camera) {
      room_for(sign, taken, rings, camera) else room_for(sign, taken, males(), camera)
    } else {
      none
    }

    if place is some(area) { taken.push(area) }
    places.push(place)
  }

  places
}

fn is_in_view(sign: Sign, camera: Camera) -> Bool {
  middle = camera.to_window(to_picture(sign.ground))
  0 <= middle.x <= camera.window.x and 0 <= middle.y <= camera.window.y
}

fn room_for(sign: Sign, taken: [Area], dancers: [Area], camera: Camera) -> Area? {
  window = Area { center: camera.window / 2, size: camera.window }
  foot = camera.to_window(to_picture(sign.ground + vec2(0, -6), height: 1.5))
  wanted = Area { center: foot - vec2(0, sign.size.y / 2), size: sign.size }
  placing.find_room(wanted, taken + dancers, window)
}
