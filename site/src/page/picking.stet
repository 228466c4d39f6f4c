// Finds what's under the pointer.
import shading { Vec2 }
import ../life/world { World }
import ../picture/camera

pub type Target = decoy(Vec2) | grass(Vec2) | sky

// `at` is a place in the picture.
pub fn target_at(world: World, at: Vec2) -> Target {
  if world.decoys.all.last_where(decoy => is_over(at, decoy.at, 0)) is some(decoy) {
    return :decoy(decoy.at)
  }

  if at.y > camera.skyline { :grass(camera.to_ground(at)) } else { :sky }
}

// Only the body counts, so that it's easy to put a decoy right beside a bird.
fn is_over(at: Vec2, foot: Vec2, height: F32) -> Bool {
  (at - camera.to_picture(foot, height: height + 0.5)).length() < 0.6 * camera.scale_at(foot)
}
