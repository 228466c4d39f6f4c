// Light and shade that lie on the grass: the birds' shadows, the ripple from each boom, and the
// glow of a reputation.
import gpu
import graphics { RenderPass }
import shading { Rgb, Rgba, Vec2, abs, rgb, saturate, smoothstep, vec2, vec4 }
import ../life/male { Male, bout_ticks, drumming_ticks }
import ../life/prairie
import ../life/world { Bird, World }
import ./camera
import ./cutout
import ./grouse { Figure }
import ./light { Light }

const shade = rgb(0.004, 0.012, 0.025)
const gold = rgb(1.2, 0.62, 0.1)

// An ellipse on the ground, whose axes are `across` and `along`. `fill` and `rim` are the opacities
// of its soft inside and of the line round it.
pub data Mark { center: Vec2, across: Vec2, along: Vec2, color: Rgb, fill: F32 = 0, rim: F32 = 0 }

pub fn circle(center: Vec2, radius: F32, color: Rgb, fill: F32 = 0, rim: F32 = 0) -> Mark {
  Mark { center, across: vec2(radius, 0), along: vec2(0, radius), color, fill, rim }
}

pub fn all(males: [Male], figures: [Figure], light: Light) -> List<Mark> {
  males.map(male => reputation(male, light))
    + males.filter_map(ripple)
    + prairie.thickets.map(
      thicket => circle(thicket, prairie.thicket_radius * 1.7, shade, fill: 0.4)
    )
    + figures.map(figure => shadow(figure, light))
}

// A circle round the bird, and for a hen, a dotted line to each male whom she has visited.
pub fn pointing_out(bird: Bird, world: World) -> List<Mark> {
  match bird {
    :male(id) => [spotlight(world.males[id].body.at)]
    :hen(id) => {
      (at, visits) = (world.hens[id].body.at, world.season.hens[id].visits)
      visits.flat_map(visit => dotted_line(world.males[visit.male].body.at, at)) + [spotlight(at)]
    }
  }
}

fn spotlight(at: Vec2) -> Mark { circle(at, 1, shading.white, fill: 0.4, rim: 1) }

fn dotted_line(from: Vec2, to: Vec2) -> List<Mark> {
  step = (to - from).normalize_or_zero() / 2
  dots = (prairie.distance(from, to) * 2).to_int_clamped(0, 200)
  List.filled_by(dots, k => circle(from + step * F32(k), 0.14, shading.white, fill: 0.9))
}

fn reputation(male: Male, light: Light) -> Mark {
  strength = smoothstep(0.9, 4, male.fame) * light.dawn
  radius = 1.5 + male.fame.sqrt() * 0.85 + (light.time * 2).sin() * 0.06
  circle(male.ring(), radius, gold, fill: strength * 0.3, rim: strength * 0.8)
}

fn ripple(male: Male) -> Mark? {
  if not male.is_dancing() or male.beat < drumming_ticks { return none }
  age = F32(male.beat - drumming_ticks) / F32(bout_ticks - drumming_ticks)
  reach = F32(male.identity.vigor) * 0.17
  circle(male.body.at, 0.4 + age.sqrt() * reach, rgb(1, 0.85, 0.6), rim: (1 - age).powi(2) * 0.5)
}

// A shadow points away from the sun, and is longest when that's low.
fn shadow(figure: Figure, light: Light) -> Mark {
  body = figure.body
  away = (body.at - vec2(light.sun_at.x * 3, -34)).normalize_or_zero()
  length = (0.5 + smoothstep(14, 1, camera.skyline - light.sun_at.y)) * figure.size
  Mark {
    center: body.at + away * (length * (0.35 + body.height * 0.6)),
    across: away.perpendicular() * (0.72 * figure.size),
    along: away * length,
    color: shade,
    fill: 0.62 / (1 + body.height * 0.4),
  }
}

// The marks are drawn after the grass but at the farthest depth, so they tint it and not the birds.
pub fn draw(edit pass: RenderPass, marks: [Mark], light: Light) {
  (view, buffer) = (pass.camera, gpu.Buffer.of(marks))
  pass.draw(
    :triangle_strip,
    4,
    buffer.size,
    :alpha,
    (corner, k) => {
      (mark, point) = (buffer.items()[k], cutout.square_corner(corner) * 1.2)
      ground = mark.center + mark.across * point.x + mark.along * point.y
      clip = view.project(camera.to_picture(ground))

      // Dividing by the scale leaves the corner where it is, and blends `ground` in perspective.
      (vec4(clip.x, clip.y, 0.99, 1) / camera.scale_at(ground), ground)
    },
    (_, ground, k) => buffer.items()[k].color_at(ground, light),
    depth: :test_only,
  )
}

fn Mark.color_at(self, ground: Vec2, light: Light) -> Rgba {
  offset = ground - @center
  reach = vec2(
    offset.dot(@across) / @across.length_squared(),
    offset.dot(@along) / @along.length_squared(),
  ).length()
  on_rim = smoothstep(0.035 + light.pixel, 0, abs(reach - 1) * @across.length())
  @color.with_alpha(saturate(@fill * smoothstep(1, 0.35, reach) + @rim * on_rim))
}
