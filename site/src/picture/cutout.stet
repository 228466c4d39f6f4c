// Grass, bushes and birds are flat cutouts that stand on the ground. Each has a depth, so that a
// bird walks behind some blades and in front of others.
import shading { Camera2d, Vec2, Vec4, vec2, vec4 }
import ./camera

// Where a corner goes in clip space. `offset` is measured from the cutout's foot, with y up. It
// covers things as it would if it stood nearer by `lead`.
pub fn place(view: Camera2d, foot: Vec2, offset: Vec2, lead: F32 = 0) -> Vec4 {
  clip = view.project(camera.to_picture(foot + vec2(offset.x, 0), height: offset.y))
  vec4(clip.x, clip.y, 0.5 - (foot.y + lead) / 100, 1)
}

// How much of a pixel a shape covers, given the distance to its edge, which is negative inside it.
pub fn coverage(distance: F32, pixel: F32) -> F32 { shading.saturate(0.5 - distance / pixel) }

// The corners of a square from -1 to 1, in the order that a triangle strip takes them.
pub fn square_corner(corner: Size) -> Vec2 { vec2(F32(corner % 2), F32(corner / 2)) * 2 - 1 }

// The rest give the distance from a point to the edge of a shape.

pub fn circle(point: Vec2, center: Vec2, radius: F32) -> F32 { (point - center).length() - radius }

// This is only exact near the edge, which is where it matters.
pub fn ellipse(point: Vec2, center: Vec2, radii: Vec2, tilt: F32) -> F32 {
  local = (point - center).rotate(shading.direction(-tilt)) / radii
  reach = max(local.length(), 0.001)
  (reach - 1) * reach / max((local / radii).length(), 0.001)
}

// A stroke with round ends, whose radius changes along it.
pub fn taper(point: Vec2, from: Vec2, to: Vec2, from_radius: F32, to_radius: F32) -> F32 {
  along =
    shading.saturate((point - from).dot(to - from) / max((to - from).length_squared(), 0.0001))
  circle(point, from.mix(to, along), shading.mix(from_radius, to_radius, along))
}
