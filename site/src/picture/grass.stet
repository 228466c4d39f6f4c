// Tufts of grass, which bend in the wind and flower as the spring goes on.
import gpu
import graphics { RenderPass }
import shading { Rgb, Rgba, Vec2, abs, mix, noise, random, rgb, smoothstep, vec2 }
import ../life/prairie
import ./camera
import ./cutout { coverage }
import ./land
import ./light { Light }
import ./trodden { Ring }

const tuft_count = 9000

// More tufts lie this far below the picture, for when it's dragged up from under the toolbar.
const spare_tuft_count = 3000
const spare_depth: F32 = 22

const sown_half_width = camera.half_width + 1
const blades_per_tuft = 6
const root_half_width: F32 = 0.038
const flower_radius: F32 = 0.075

// `luck` is a random number from 0 to 1, which sets a blade apart from its neighbors. `site` is
// the only one whose ring can flatten it.
pub data Blade { root: Vec2, height: F32, lean: F32, luck: F32, has_flower: Bool, site: u32 }

// The blades are in order from far to near, so that their soft edges blend properly.
pub fn sow() -> gpu.Buffer<Blade> {
  gpu.Buffer.filled_by((tuft_count + spare_tuft_count) * blades_per_tuft, k => {
    (tuft, luck) = (k / blades_per_tuft, random(k +% 500_000))
    nearness = (F32(min(tuft, tuft_count)) / F32(tuft_count)).pow(1.45)
    beyond = F32(max(tuft - tuft_count, 0)) / F32(spare_tuft_count) * spare_depth
    across = (random(tuft) * 2 - 1) * sown_half_width
    center =
      camera.to_ground(vec2(across, mix(camera.skyline, camera.bottom + 1.5, nearness) + beyond))
    fan = F32(k % blades_per_tuft) / F32(blades_per_tuft - 1) - 0.5
    lushness = 0.3 + noise(center * 0.3) * 0.3 + random(tuft +% 90_000).powi(8) * 0.3

    // The grass is shortest in the middle, where the birds have to be seen.
    fringe = 1 + smoothstep(13, 17, center.y) * 0.9
    Blade {
      root: center + vec2(fan * 0.3, 0),
      height: lushness * fringe * (0.7 + luck * 0.6),
      lean: fan * 0.9 + (luck - 0.5) * 0.3,
      luck,
      has_flower: luck > 1 - smoothstep(0.5, 0.9, noise(center * 0.22 + 40)) * 0.13,
      site: nearest_site(center),
    }
  })
}

fn nearest_site(ground: Vec2) -> u32 {
  var nearest: u32 = 0, least: F32 = 1000
  for site, center in prairie.sites {
    distance = prairie.distance(center, ground)
    if distance < least { (nearest, least) = (u32(site), distance) }
  }

  nearest
}

// What a blade's corners pass to its pixels. `across` is the distance from its midrib, and `along`
// runs from 0 at its root to 1 at its tip.
data Surface {
  across: F32,
  along: F32,
  from_tip: Vec2,
  pixel: F32,
  bloom: F32,
  opacity: F32,
  leaf: Rgb,
  petals: Rgb,
}

pub fn draw(
  edit pass: RenderPass,
  blades: gpu.Buffer<Blade>,
  rings: gpu.Buffer<Ring>,
  light: Light,
) {
  view = pass.camera
  bottom_middle = view.top_left + view.size * vec2(0.5, 1)
  spare_tufts = (
    (bottom_middle.y - camera.bottom) * 1.2 / spare_depth * F32(spare_tuft_count)
  ).to_int_clamped(0, spare_tuft_count)
  pass.draw(
    :triangle_strip,
    (tuft_count + spare_tufts) * blades_per_tuft * 10,
    1,
    :alpha,
    (vertex, _) => {
      // All the blades are one strip, which is quicker than an instance each. A blade's first and
      // last corners are repeated, so that the triangles between blades have no area.
      blade = blades.items()[vertex / 10].nearest_to(bottom_middle.x)
      flatness = rings.items()[blade.site].flatness(blade.root)
      (offset, surface) = blade.corner((vertex % 10 - 1).clamp(0, 7), flatness, light)
      (cutout.place(view, blade.root, offset), surface)
    },
    (_, surface, _) => surface.color(),
    depth: :test_only,
  )
}

// The grass repeats from side to side, so it goes on past the picture's edges at no cost.
fn Blade.nearest_to(self, across: F32) -> Blade {
  (scale, period) = (camera.scale_at(@root), 2 * sown_half_width)
  laps = shading.floor((across - @root.x * scale) / period + 0.5)
  Blade { ..self, root: @root + vec2(laps * period / scale, 0) }
}

// A blade is a strip of three pieces. It reaches a little past its tip, to leave room for a flower.
fn Blade.corner(self, corner: Size, flatness: F32, light: Light) -> (Vec2, Surface) {
  along = F32(corner / 2) / 3 * (if @has_flower { 1.3 } else { 1 })
  half_width = (if @has_flower { flower_radius } else { root_half_width }) + light.pixel
  across = (F32(corner % 2) * 2 - 1) * half_width

  gust = light.gust(@root)
  flutter = (light.time * 3 + @root.x + @luck * 5).sin() * 0.14
  bend = (@lean + (gust + flutter) * gust * 0.8 - 0.1) * (if @has_flower { 0.3 } else { 1 })
  standing = smoothstep(0.75, 0, flatness)
  length = @height * standing * (1 - light.snow * smoothstep(1.1, 0.8, @luck))
  offset = midrib(bend, along) * length + vec2(across, 0)
  from_tip = offset - midrib(bend, 1) * length

  // The sun catches the tips, and most of all those that a gust has turned over.
  at = camera.to_picture(@root)
  green = land.turf_color(@root, light).mix(light.colors.straw, along * @luck * @luck * 0.5)
  frosted = green.mix(land.snow_color, light.snow * 0.4)
  sunlit = 0.25 + along * (0.15 + gust * gust * 1.1 + @luck * 0.3)
  leaf = light.shine_on(frosted * (0.62 + along * 0.4), sunlit, at)
  petals = light.shine_on(petal_color(@root), 0.8, at)
  pixel = light.pixel / camera.scale_at(@root) * (1 + abs(bend) * along * 0.6)
  bloom: F32 = if @has_flower { light.bloom * standing } else { 0 }
  opacity = smoothstep(0.05, 0.2 + light.snow * 0.15, length)
  (offset, Surface { across, along, from_tip, pixel, bloom, opacity, leaf, petals })
}

fn midrib(bend: F32, along: F32) -> Vec2 {
  vec2(bend * along, 1 - bend * bend * along * 0.2) * along
}

fn petal_color(ground: Vec2) -> Rgb {
  kind = noise(ground * 0.3 + 11)
  if kind < 0.42 {
    rgb(0.5, 0.33, 0.9)
  } else if kind < 0.6 {
    rgb(0.9, 0.88, 0.8)
  } else {
    rgb(0.95, 0.7, 0.08)
  }
}

fn Surface.color(self) -> Rgba {
  half_width = root_half_width * (1 - @along * @along)
  leaf = coverage(abs(@across) - half_width, @pixel) * smoothstep(1, 0.85, @along)
  flower =
    coverage(@from_tip.length() - flower_radius * @bloom, @pixel) * smoothstep(0, 0.3, @bloom)
  @leaf.mix(@petals, flower).with_alpha(max(leaf, flower) * @opacity)
}
