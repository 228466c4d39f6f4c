// Finds what's under the pointer.
import shading { Vec2 }
import ../life/body { Body }
import ../life/world { Bird, World }
import ../picture/camera

// Only a bird's body counts, so that it's easy to put a decoy right beside one.
const body_radius: F32 = 0.6

pub type Target = bird(Bird) | decoy(Vec2) | grass(Vec2) | sky

// `at` is a place in the picture.
pub fn target_at(world: World, at: Vec2) -> Target {
  nearest = things_in(world).min_by(((_, body)) => distance_to(body, at))
  if nearest is some((target, body)) and distance_to(body, at) < body_radius { return target }
  if at.y > camera.skyline { :grass(camera.to_ground(at)) } else { :sky }
}

fn things_in(world: World) -> List<(Target, Body)> {
  var things = List<(Target, Body)>()
  for decoy in world.decoys.all { things.push((:decoy(decoy.at), Body { at: decoy.at })) }
  for id, male in world.males { things.push((:bird(:male(id)), male.body)) }
  for id, hen in world.hens {
    if hen.presence > 0 { things.push((:bird(:hen(id)), hen.body)) }
  }

  things
}

fn distance_to(body: Body, at: Vec2) -> F32 {
  (at - camera.to_picture(body.at, height: body.height + 0.5)).length() / camera.scale_at(body.at)
}
