// Where things are in the window, in pixels. Labels keep clear of these outlines, and the camera
// brings them into view.
import shading { Vec2, vec2 }
import ../life/body { Body }
import ../life/male { Male }
import ../life/prairie { ring_radius }
import ../picture/camera { Camera, scale_at, to_picture }
import ../picture/poses
import ./placing { Area }

// These are measured as the ground is. A male's size is for a figure whose size is 1.
const male_size = vec2(2, 1.35)
const decoy_size = vec2(1.4, 1.1)
const name_tag_lift: F32 = 1.7

// A ring with the largest male on each side of it, and how high he can reach above its far edge.
const dance_width: F32 = 4.8
const dance_height: F32 = 1.9

// The most that a name takes, in pixels.
const name_tag = vec2(68, 18)

pub fn of_window(camera: Camera) -> Area { Area { center: camera.window / 2, size: camera.window } }

// Whether this place on the ground is in the window, even if it's under a panel.
pub fn is_in_view(ground: Vec2, camera: Camera) -> Bool {
  pixel = camera.to_window(to_picture(ground))
  0 <= pixel.x <= camera.window.x and 0 <= pixel.y <= camera.window.y
}

// All that a male can cover as he dances or fights at a ring, with his name over him. Keeping clear
// of that, and not just of his body, lets a label stand still.
pub fn around_dancer(ring: Vec2, camera: Camera) -> Area {
  top = camera.to_window(to_picture(ring - vec2(0, ring_radius), height: dance_height)).y
    - name_tag.y
  bottom = camera.to_window(to_picture(ring + vec2(0, ring_radius))).y
  Area {
    center: vec2(camera.to_window(to_picture(ring)).x, (top + bottom) / 2),
    size: vec2(dance_width * scale_at(ring) * camera.pixels_per_unit(), bottom - top),
  }
}

pub fn around_male(male: Male, camera: Camera) -> Area {
  around(male.body, male_size * poses.size_of(male), camera)
}

pub fn around_name_tag(male: Male, camera: Camera) -> Area {
  Area { center: camera.to_window(name_tag_foot(male)) - vec2(0, name_tag.y / 2), size: name_tag }
}

// This is a place in the picture.
pub fn name_tag_foot(male: Male) -> Vec2 {
  to_picture(male.body.at, height: male.body.height + name_tag_lift)
}

pub fn around_decoy(at: Vec2, camera: Camera) -> Area {
  around(Body { at, height: -0.1 }, decoy_size, camera)
}

fn around(body: Body, size: Vec2, camera: Camera) -> Area {
  Area {
    center: camera.to_window(to_picture(body.at, height: body.height + size.y / 2)),
    size: size * (scale_at(body.at) * camera.pixels_per_unit()),
  }
}
