// Small things in the air: chaff from stamping feet, a heart for each mating, and snow.
import gpu
import graphics { RenderPass }
import shading { Quad, Rgb, Rgba, Vec2, abs, fract, mix, random, rgb, sin, smoothstep, vec2 }
import ../life/hen { Hen }
import ../life/male { Male, drumming_ticks }
import ../life/world { World }
import ./camera
import ./cutout
import ./light { Light }

const rose = rgb(1.2, 0.1, 0.25)
const heart_ticks: F32 = 150
const snowflake_count = 700

// `at` is a place in the picture.
pub data Mote { at: Vec2, radius: F32, color: Rgb, alpha: F32, is_heart: Bool = false }

pub fn all(world: World, light: Light) -> List<Mote> {
  world.males.flat_map(chaff) + world.hens.filter_map(heart) + snow(light)
}

fn chaff(male: Male) -> List<Mote> {
  if not male.is_dancing() or male.beat >= drumming_ticks { return [] }
  List.filled_by(male.identity.vigor - 4, k => {
    age = fract(F32(male.beat) / 24 + random(k))
    landing = male.body.at + shading.direction(F32(k) * 2.4) * (age * 0.8)
    Mote {
      at: camera.to_picture(landing, height: age * (1 - age) * 1.2),
      radius: 0.04,
      color: rgb(1, 0.8, 0.45),
      alpha: 1 - age,
    }
  })
}

fn heart(hen: Hen) -> Mote? {
  age = F32(hen.ticks_on_plan) / heart_ticks
  if hen.plan is not :preening(_) or age >= 1 { return none }
  Mote {
    at: camera.to_picture(hen.body.at, height: 1.2 + age * 1.5),
    radius: 0.1 + 0.32 * smoothstep(0, 0.1, age),
    color: rose,
    alpha: smoothstep(1, 0.7, age),
    is_heart: true,
  }
}

fn snow(light: Light) -> List<Mote> {
  if light.snow == 0 { return [] }
  List.filled_by(snowflake_count, k => {
    nearness = random(3 * k)
    fallen = fract(random(3 * k + 1) + light.time * (0.03 + nearness * 0.05))
    x = (random(3 * k + 2) * 2 - 1) * camera.half_width + sin(light.time + F32(k)) * 0.5
    Mote {
      at: vec2(x, mix(-34, camera.bottom, fallen)),
      radius: 0.04 + nearness * 0.07,
      color: rgb(0.8, 0.87, 1),
      alpha: light.snow * 0.8,
    }
  })
}

pub fn draw(edit pass: RenderPass, motes: [Mote], light: Light) {
  pass.draw_quads(
    gpu.Buffer.of(motes),
    :alpha,
    mote => Quad.square(mote.at, mote.radius + light.pixel),
    (pixel, mote) => mote.color_at(pixel.position_2d(), light),
  )
}

fn Mote.color_at(self, at: Vec2, light: Light) -> Rgba {
  point = (at - @at) / @radius
  distance = if @is_heart {
    cutout.taper(vec2(abs(point.x), point.y), vec2(0.45, -0.35), vec2(0, 0.85), 0.52, 0.04)
  } else {
    point.length() - 1
  }

  @color.with_alpha(@alpha * cutout.coverage(distance * @radius, light.pixel))
}
