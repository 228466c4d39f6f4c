// Grass, bushes and birds are flat cutouts that stand on the ground. Each has a depth, so that a
// bird walks behind some blades and in front of others.
import shading { Camera2d, Vec2, Vec4, vec2, vec4 }
import ./camera

// Where a corner goes in clip space. `offset` is measured from the cutout's foot, with y up.
pub fn place(view: Camera2d, foot: Vec2, offset: Vec2) -> Vec4 {
  clip = view.project(camera.to_picture(foot + vec2(offset.x, 0), height: offset.y))
  vec4(clip.x, clip.y, 0.5 - foot.y / 100, 1)
}

// How much of a pixel a shape covers, given the distance to its edge, which is negative inside it.
pub fn coverage(distance: F32, pixel: F32) -> F32 { shading.saturate(0.5 - distance / pixel) }
