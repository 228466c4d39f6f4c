// The berry bushes where the males feed. Each is a heap of separate leaves and berries.
import gpu
import graphics { RenderPass }
import math { pi }
import shading { Rgba, Vec2, direction, mix, random, rgb, sin, smoothstep, srgb, vec2 }
import ../life/prairie
import ./camera
import ./cutout
import ./land
import ./light { Light }

const bushes_per_thicket = 6
const leaves_per_bush = 110
const berry = srgb(0xd92a40)

// `offset` is from the foot of its bush, and `exposure` says how near it is to the sunny top.
pub data Leaf { foot: Vec2, offset: Vec2, angle: F32, exposure: F32, is_berry: Bool }

// The bushes stand around the far side of each thicket, so that they don't hide the birds.
pub fn plant() -> List<Leaf> {
  var leaves = List<Leaf>()
  for thicket in prairie.thickets {
    for bush in 0..bushes_per_thicket {
      angle = pi + pi * F32(bush) / F32(bushes_per_thicket - 1)
      foot = thicket + direction(angle) * prairie.thicket_radius
      size = 0.8 + random(leaves.size) * 0.6 - sin(angle) * 0.55
      for k in 0..leaves_per_bush { leaves.push(grow_leaf(foot, size, k, leaves.size * 3)) }
    }
  }

  leaves.sorted_by(leaf => leaf.foot.y)
}

// A bush's first leaves are deep inside it and dark, and its last are the berries.
fn grow_leaf(foot: Vec2, size: F32, number: Int, seed: Int) -> Leaf {
  order = F32(number) / F32(leaves_per_bush)
  in_dome = direction(random(seed) * pi) * random(seed + 1).sqrt()
  Leaf {
    foot,
    offset: in_dome * size,
    angle: random(seed + 2) * pi,
    exposure: in_dome.y * 0.6 + order * 0.4,
    is_berry: order > 0.91,
  }
}

pub fn draw(edit pass: RenderPass, leaves: gpu.Buffer<Leaf>, light: Light) {
  view = pass.camera
  pass.draw(
    :triangle_strip,
    4,
    leaves.size,
    :alpha,
    (corner, k) => {
      (leaf, point) = (leaves.items()[k], cutout.square_corner(corner) * 0.32)
      sway = vec2(light.gust(leaf.foot + leaf.offset) * leaf.offset.y * 0.14, 0)
      (cutout.place(view, leaf.foot, leaf.offset + sway + point), point)
    },
    (_, point, k) => leaves.items()[k].color_at(point, light),
    depth: :test_and_write,
  )
}

fn Leaf.color_at(self, point: Vec2, light: Light) -> Rgba? {
  radii = if @is_berry { vec2(0.09, 0.09) } else { vec2(0.28, 0.14) }
  alpha = cutout.coverage(cutout.ellipse(point, Vec2.zero(), radii, @angle), light.pixel)
  if alpha < 0.04 { return none }

  green = light.colors.grass * rgb(1.5, 0.95, 0.9) * mix(0.12, 1.6, @exposure * @exposure)
  frosted = green.mix(land.snow_color, light.snow * smoothstep(0.45, 0.7, @exposure))
  light.shine_on(if @is_berry { berry } else { frosted }, @exposure, camera.to_picture(@foot))
    .with_alpha(alpha)
}
