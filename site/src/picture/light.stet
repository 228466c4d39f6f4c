// The light and the weather. Everything is colored by them, which makes the parts look like one
// place.
import math { pi }
import shading { Rgb, Vec2, cos, exp, noise, rgb, saturate, sin, smoothstep, srgb, vec2 }
import ../life/calendar { Date }
import ./camera { skyline }

pub data Palette {
  zenith: Rgb,
  horizon: Rgb,
  sun: Rgb,
  shade: Rgb,
  grass: Rgb,
  straw: Rgb,
  mist: F32,
}

pub Palette is vector

const first_light = Palette {
  zenith: srgb(0x27356b),
  horizon: srgb(0xf0906e),
  sun: rgb(0.55, 0.27, 0.2),
  shade: rgb(0.33, 0.37, 0.6),
  grass: srgb(0x4d7d5c),
  straw: srgb(0xb5a86e),
  mist: 0.9,
}

const sunrise = Palette {
  zenith: srgb(0x56709f),
  horizon: srgb(0xffbd85),
  sun: rgb(1.15, 0.68, 0.33),
  shade: rgb(0.4, 0.46, 0.62),
  grass: srgb(0x477a52),
  straw: srgb(0xb3ab62),
  mist: 0.7,
}

const morning = Palette {
  zenith: srgb(0x5b93c7),
  horizon: srgb(0xfbe3b8),
  sun: rgb(1.0, 0.82, 0.52),
  shade: rgb(0.44, 0.52, 0.64),
  grass: srgb(0x457d49),
  straw: srgb(0xa6b15e),
  mist: 0.25,
}

const noon = Palette {
  zenith: srgb(0x3f87d4),
  horizon: srgb(0xd3eaf2),
  sun: rgb(0.95, 0.9, 0.7),
  shade: rgb(0.48, 0.56, 0.66),
  grass: srgb(0x3c8440),
  straw: srgb(0x93b850),
  mist: 0,
}

const dusk = Palette {
  zenith: srgb(0x4f4a86),
  horizon: srgb(0xff9a52),
  sun: rgb(1.1, 0.55, 0.25),
  shade: rgb(0.42, 0.38, 0.52),
  grass: srgb(0x96603a),
  straw: srgb(0xcfa356),
  mist: 0.15,
}

const night = Palette {
  zenith: srgb(0x0a1230),
  horizon: srgb(0x34497c),
  sun: rgb(0.16, 0.21, 0.3),
  shade: rgb(0.13, 0.19, 0.38),
  grass: srgb(0x7d705e),
  straw: srgb(0xb5a585),
  mist: 0.35,
}

// Each palette has the second of the year at which it's reached.
const palettes: [(F32, Palette); _] = [
  (0, first_light), (13, sunrise), (30, sunrise), (56, morning), (65, noon), (70, noon),
  (75, dusk), (80, night), (84, night), (88, first_light),
]

fn palette_at(second: F32) -> Palette {
  next = palettes.find_where(((at, _)) => at > second) else return first_light
  ((from, before), (to, after)) = (palettes[next - 1], palettes[next])
  before + (after - before) * smoothstep(from, to, second)
}

// `sun_at` is a place in the picture, and `pixel` is the size of a pixel there.
pub data Light {
  colors: Palette,
  sun_at: Vec2,
  dawn: F32,
  night: F32,
  snow: F32,
  bloom: F32,
  time: F32,
  pixel: F32,
}

pub fn Light.new(date: Date, pixel: F32) -> Light {
  second = date.second()

  // The sun creeps up all through the spring, and then hurries across the sky.
  arc = min(second, 60) * 0.005
    - 0.03
    + smoothstep(57, 77, second) * (pi - 0.36)
    + smoothstep(74, 81, second) * 0.3
  Light {
    colors: palette_at(second),
    sun_at: vec2(-9 * cos(arc), skyline - 1 - 17 * sin(arc)),
    dawn: smoothstep(0, 4, second) * smoothstep(67, 62, second),
    night: max(smoothstep(76, 80, second) * smoothstep(92, 84, second), smoothstep(4, -4, second)),
    snow: smoothstep(77.5, 81, second) * smoothstep(88, 84.5, second),
    bloom: smoothstep(20, 66, second) * smoothstep(76, 71, second),
    // An F32 would grow too coarse after some hours, so the wind's clock starts over now and then.
    time: F32(date.ticks % (calendar.year_ticks * 20)) * calendar.tick_seconds,
    pixel,
  }
}

// The color of a surface at this place in the picture, which catches this much of the sun.
pub fn Light.shine_on(self, surface: Rgb, sunlit: F32, at: Vec2) -> Rgb {
  lit = surface * (@colors.shade + @colors.sun * sunlit)
  haze = exp(min(skyline - at.y, 0) * 0.6) * (0.3 + @colors.mist * 0.25)
  lit.mix(@colors.horizon.mix(@colors.zenith, 0.55) + @glare(at), haze)
}

pub fn Light.glare(self, at: Vec2) -> Rgb {
  distance = ((at - @sun_at) * vec2(0.55, 1)).length()
  @colors.sun * (exp(distance * -0.3) * 0.75 * saturate(1 - @night * 2))
}

// Gusts cross the prairie from left to right. This runs from 0 to 1.
pub fn Light.gust(self, ground: Vec2) -> F32 {
  noise(ground * vec2(0.13, 0.17) - vec2(@time * 0.42, @time * 0.08))
}
