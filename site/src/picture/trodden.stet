// The rings of flattened grass. A new one is a faint swirl of straw, and an old one has a track of
// bare earth in it.
import gpu
import graphics { RenderPass }
import shading { Quad, Rgba, Vec2, abs, noise, smoothstep, srgb, vec2 }
import ../life/prairie { ring_radius }
import ../life/rings { Rings }
import ./camera
import ./land
import ./light { Light }

const straw = srgb(0xd6bf7c)
const earth = srgb(0x8a5a3c)

pub data Ring { center: Vec2, depth: F32 }

// There's one for each site, in order.
pub fn rings(worn: Rings) -> gpu.Buffer<Ring> {
  gpu.Buffer.of(List.filled_by(prairie.sites.size, site => Ring {
    center: prairie.sites[site],
    depth: worn.depth(site),
  }))
}

fn Ring.from_track(self, ground: Vec2) -> F32 {
  abs((ground - @center).length() - ring_radius * 0.85)
}

// How flat the grass lies at a place on the ground, from 0 to 1.
pub fn Ring.flatness(self, ground: Vec2) -> F32 {
  half_width = 0.38 + @depth * 0.42
  smoothstep(half_width, half_width - 0.22, @from_track(ground)) * min(@depth * 2.6, 1).sqrt()
}

pub fn draw(edit pass: RenderPass, all: gpu.Buffer<Ring>, light: Light) {
  pass.draw_quads(
    all,
    :alpha,
    ring => Quad.square(camera.to_picture(ring.center), 2 * camera.scale_at(ring.center)),
    (pixel, ring) => ring.color_at(pixel.position_2d(), light),
  )
}

fn Ring.color_at(self, at: Vec2, light: Light) -> Rgba {
  ground = camera.to_ground(at)
  (radius, outward) = ((ground - @center).length(), (ground - @center).normalize_or_zero())

  // This changes quickly across the ring and slowly along it, like stems that were combed round.
  stems = noise(outward * 3.5 + vec2(radius * 15, radius * 9) + @center)
  ragged = ground + outward * ((stems - 0.5) * 0.25)
  bare = smoothstep(0.45, 1, @depth) * smoothstep(0.4, 0.12, @from_track(ragged))
  surface = (straw * (0.6 + stems * 0.55)).mix(earth * (0.85 + stems * 0.3), bare * 0.85)
  snowy = surface.mix(land.snow_color * (0.25 + stems * 0.25), light.snow * 0.7)
  light.shine_on(snowy, 0.55, at).with_alpha(@flatness(ragged) * 0.92)
}
