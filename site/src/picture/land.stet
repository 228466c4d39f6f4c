// The backdrop: the sky, the far hills and the soil under the grass.
import graphics { RenderPass }
import shading { Rgb, Vec2, floor, noise, random, rgb, saturate, sin, smoothstep, vec2, white }
import ./camera { skyline }
import ./cutout { coverage }
import ./light { Light }
import ./windmill

pub const snow_color = rgb(0.86, 0.9, 0.97)

pub fn draw(edit pass: RenderPass, light: Light) {
  pass.fill(pixel => {
    at = pixel.position_2d()
    if at.y > skyline { soil(at, light) } else { with_hills(sky(at, light), at, light) }
  })
}

// Wisps of mist lie along the far edge of the prairie.
pub fn draw_mist(edit pass: RenderPass, light: Light) {
  pass.fill_with_alpha(:alpha, pixel => {
    at = pixel.position_2d()
    band = smoothstep(-1.2, 0, at.y - skyline) * smoothstep(3.5, 0, at.y - skyline)
    wisps = smoothstep(0.3, 0.9, noise(vec2(at.x * 0.11 - light.time * 0.05, at.y * 1.1)))
    color = light.colors.horizon.mix(white * 0.6, 0.4 * (1 - light.night)) + light.glare(at)
    color.with_alpha(band * band * wisps * light.colors.mist * 0.6)
  })
}

// Drifts of green and of straw run through the prairie.
pub fn turf_color(ground: Vec2, light: Light) -> Rgb {
  dryness = noise(ground * 0.13 + 7) * 0.65 + noise(ground * 0.5) * 0.35
  light.colors.grass.mix(light.colors.straw, smoothstep(0.35, 0.95, dryness) * 0.4)
}

fn soil(at: Vec2, light: Light) -> Rgb {
  ground = camera.to_ground(at)
  grain = noise(ground * vec2(7, 3))
  drift = noise(ground * vec2(0.25, 0.5))
  turf = turf_color(ground, light) * (0.6 + grain * 0.2)
  covered = smoothstep(0, 0.3, light.snow * 1.35 - drift * 0.85 - grain * 0.15)
  light.shine_on(turf.mix(snow_color, covered), 0.3 + covered * drift * 0.7, at)
}

fn sky(at: Vec2, light: Light) -> Rgb {
  altitude = skyline - at.y
  lowness = 1 / (1 + (altitude * 0.26).powi(3))
  var color = light.colors.zenith.mix(light.colors.horizon, lowness) + light.glare(at)
  color += white * ((stars(at, light) * (1 - lowness) + moon(at, light)) * light.night)

  sun = smoothstep(1.05, 0.95, (at - light.sun_at).length()) * saturate(2 - light.night * 4)
  with_clouds(color.mix(rgb(1.6, 1.15, 0.7), sun), at, light)
}

fn stars(at: Vec2, light: Light) -> F32 {
  cell = (at * 1.4).map(floor)
  seed = (cell.x * 3 + cell.y * 1013).to_int_clamped(-1_000_000, 1_000_000)
  star = (cell + vec2(random(seed), random(seed + 1)) * 0.8 + 0.1) / 1.4
  twinkle = 0.75 + sin(light.time * 3 + cell.x * cell.y) * 0.25
  smoothstep(0.03 + light.pixel, 0, (at - star).length()) * random(seed + 2).powi(4) * twinkle * 2
}

fn moon(at: Vec2, light: Light) -> F32 {
  offset = at - vec2(5, skyline - 5)
  smoothstep(0.8, 0.8 - light.pixel, offset.length())
    * smoothstep(0.68, 0.76, (offset - vec2(0.35, -0.16)).length())
}

// The clouds are long and thin, and the low sun lights them from below.
fn with_clouds(behind: Rgb, at: Vec2, light: Light) -> Rgb {
  place = vec2(at.x * 0.07 - light.time * 0.012, at.y * 0.55)
  thickness = cloud_thickness(place)
  underside = saturate(0.5 + (thickness - cloud_thickness(place + vec2(0, 0.16))) * 6)
  shaded = light.colors.zenith.mix(light.colors.horizon, 0.3)
  color = shaded.mix(light.colors.horizon + light.colors.sun * 0.12, underside) + light.glare(at)
  behind.mix(color, smoothstep(0.53, 0.7, thickness) * 0.8)
}

fn cloud_thickness(place: Vec2) -> F32 {
  noise(place) * 0.6 + noise(place * 2.7 + 5) * 0.28 + noise(place * vec2(10, 6)) * 0.12
}

fn with_hills(behind: Rgb, at: Vec2, light: Light) -> Rgb {
  air = light.colors.horizon.mix(light.colors.zenith, 0.6) + light.glare(at) * 0.7
  var color = behind
  for ridge in 0..3 {
    nearness = F32(ridge)
    along = vec2(at.x * (0.09 + nearness * 0.02), nearness * 9.5 + 3)
    height = (noise(along) + noise(along * 3.1) * 0.2 + 0.25) * (1.7 - nearness * 0.55)
    below_crest = at.y - skyline + height
    solidity = (0.22 + nearness * 0.17) * smoothstep(2.2, -0.2, below_crest)
    hill = air.mix(light.colors.grass.mix(snow_color, light.snow) * light.colors.shade, solidity)
    color = color.mix(hill, saturate(below_crest / light.pixel))
  }

  color.mix(air * 0.22, coverage(windmill.distance(at, light.time), light.pixel))
}
