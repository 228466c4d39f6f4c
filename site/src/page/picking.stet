// Finds what's under the pointer.
import shading { Vec2 }
import ../life/body { Body }
import ../life/male { Male }
import ../life/world { Bird, World }
import ../picture/camera
import ../picture/grouse
import ../picture/light { Light }
import ../picture/poses
import ../rules/opinion { MaleId, male_count }

// A tap that's on no body still counts this near the middle of one. It's no more, so that it's easy
// to put a decoy right beside a bird.
const near_miss: F32 = 0.6

pub type Target = bird(Bird) | decoy(Vec2) | grass(at: Vec2, beside: MaleId?) | sky

// `at` is a place in the picture.
pub fn target_at(world: World, at: Vec2) -> Target {
  in_front = poses.of_all(world, Light(world.date, 0).time)
    .sorted_by(pose => pose.figure.nearness())
    .last_where(pose => pose.figure.covers(at))
  if in_front is some(pose) {
    return if pose.bird is some(bird) { :bird(bird) } else { :decoy(pose.figure.body.at) }
  }

  nearest = things_in(world).min_by(((_, body)) => distance_to(body, at))
  if nearest is some((target, body)) and distance_to(body, at) < near_miss { return target }
  if at.y > camera.skyline { :grass(camera.to_ground(at), male_beside(world, at)) } else { :sky }
}

// The male whom a decoy at this place in the picture is meant for.
fn male_beside(world: World, at: Vec2) -> MaleId? {
  claim (result is none) == every male in world.males { not is_beside(male, at) }
  claim if result is some(id) {
    is_beside(world.males[id], at) and every other in world.males {
      not is_beside(other, at) or gap(world.males[id].body, at) <= gap(other.body, at)
    }
  }

  List
    .filled_by(male_count, id => id)
    .filter(id => is_beside(world.males[id], at))
    .min_by(id => gap(world.males[id].body, at))
}

fn is_beside(male: Male, at: Vec2) -> Bool {
  length = grouse.body_length * poses.size_of(male) * camera.scale_at(male.body.at)
  male.is_at_ring() and gap(male.body, at) <= length
}

fn things_in(world: World) -> List<(Target, Body)> {
  var things = List<(Target, Body)>()
  for decoy in world.decoys.all { things.push((:decoy(decoy.at), Body { at: decoy.at })) }
  for id, male in world.males { things.push((:bird(:male(id)), male.body)) }
  for id, hen in world.hens {
    if hen.presence > 0 { things.push((:bird(:hen(id)), hen.body)) }
  }

  things
}

// How far a place in the picture is from the middle of a body.
fn gap(body: Body, at: Vec2) -> F32 {
  (at - camera.to_picture(body.at, height: body.height + 0.5)).length()
}

fn distance_to(body: Body, at: Vec2) -> F32 { gap(body, at) / camera.scale_at(body.at) }
