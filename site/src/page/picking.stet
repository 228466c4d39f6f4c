// Finds what's under the pointer.
import shading { Vec2 }
import ../life/body { Body }
import ../life/male { Male }
import ../life/world { Bird, World }
import ../picture/camera
import ../picture/grouse
import ../picture/light { Light }
import ../picture/poses
import ../rules/opinion { MaleId, male_count }

// A tap that's on no body still counts this near the middle of one, at life size. It's no more, so
// that it's easy to put a decoy right beside a bird.
const near_miss: F32 = 0.6

pub type Target = bird(Bird) | decoy(Vec2) | grass(at: Vec2, beside: MaleId?) | sky

// `at` is a place in the picture.
pub fn target_at(world: World, at: Vec2) -> Target {
  in_front = poses.of_all(world, Light(world.date, 0).time)
    .sorted_by(pose => pose.figure.nearness())
    .last_where(pose => pose.figure.covers(at))
  if in_front is some(pose) {
    return if pose.bird is some(bird) { :bird(bird) } else { :decoy(pose.figure.body.at) }
  }

  nearest = things_in(world).min_by(((_, body)) => life_size_distance(body, at))
  if nearest is some((target, body)) and life_size_distance(body, at) < near_miss { return target }
  if at.y > camera.skyline { :grass(camera.to_ground(at), male_beside(world, at)) } else { :sky }
}

// The nearest male who's at his ring and within a body's length of this place in the picture.
// Decoy.new takes it from there, and settles which ring a decoy watches.
fn male_beside(world: World, at: Vec2) -> MaleId? {
  claim (result is none) == every male in world.males { not is_beside(male, at) }
  claim if result is some(id) {
    is_beside(world.males[id], at) and every other in world.males {
      not is_beside(other, at)
        or picture_distance(world.males[id].body, at) <= picture_distance(other.body, at)
    }
  }

  List
    .filled_by(male_count, id => id)
    .filter(id => is_beside(world.males[id], at))
    .min_by(id => picture_distance(world.males[id].body, at))
}

fn is_beside(male: Male, at: Vec2) -> Bool {
  length = grouse.body_length * poses.size_of(male) * camera.scale_at(male.body.at)
  male.is_at_ring() and picture_distance(male.body, at) <= length
}

fn things_in(world: World) -> List<(Target, Body)> {
  var things = List<(Target, Body)>()
  for decoy in world.decoys.all { things.push((:decoy(decoy.at), Body { at: decoy.at })) }
  for id, male in world.males { things.push((:bird(:male(id)), male.body)) }
  for id, hen in world.hens {
    if hen.presence > 0 { things.push((:bird(:hen(id)), hen.body)) }
  }

  things
}

// How far a place in the picture is from the middle of a body, in the picture's own measure.
fn picture_distance(body: Body, at: Vec2) -> F32 {
  (at - camera.to_picture(body.at, height: body.height + 0.5)).length()
}

// The same with the perspective undone, so that it's measured as the ground is where the body
// stands.
fn life_size_distance(body: Body, at: Vec2) -> F32 {
  picture_distance(body, at) / camera.scale_at(body.at)
}
