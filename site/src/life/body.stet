// How any bird gets about.
import shading { Vec2, clamp, mix, sign }
import ./calendar { tick_seconds }
import ./prairie { distance }

const running_speed: F32 = 2.8
const flying_speed: F32 = 8.5
const longest_run: F32 = 6.5

// `facing` is 1 for right and -1 for left, and passes between them as the bird turns. `stride`
// counts the distance that it has walked, which moves its legs.
pub data Body { at: Vec2, height: F32 = 0, facing: F32 = 1, stride: F32 = 0 }

pub fn Body.is_flying(self) -> Bool { @height > 0 }

// Runs to a goal that's near, and flies to one that's far. Returns true on arriving.
pub fn Body.travel(edit self, goal: Vec2) -> Bool {
  if not @is_flying() and distance(@at, goal) < longest_run { return @walk(goal, running_speed) }

  @advance(goal, mix(running_speed, flying_speed, min(@height, 1)))
  glide_path = min(distance(@at, goal) * 0.45, 2.2)
  @height = min(@height + 4 * tick_seconds, max(glide_path, @height - 6 * tick_seconds))
  not @is_flying()
}

// Returns true on arriving.
pub fn Body.walk(edit self, goal: Vec2, speed: F32) -> ignorable Bool {
  @stride += min(distance(@at, goal), speed * tick_seconds)
  @advance(goal, speed)
  @at == goal
}

fn Body.advance(edit self, goal: Vec2, speed: F32) {
  @face(goal)
  (gap, step) = (distance(@at, goal), speed * tick_seconds)
  @at = if gap <= step { goal } else { @at.mix(goal, step / gap) }
}

pub fn Body.face(edit self, target: Vec2) {
  side = sign(if target.x == @at.x { @facing } else { target.x - @at.x })
  @facing = clamp(@facing + side * 11 * tick_seconds, -1, 1)
}
