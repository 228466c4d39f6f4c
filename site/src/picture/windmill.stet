// A wind pump on the skyline, which gives the prairie its scale.
import math { tau }
import shading { Vec2, abs, fract, vec2 }
import ./camera { skyline }
import ./cutout { circle, taper }

pub const hub = vec2(11, skyline - 3.6)

// The distance from a place in the picture to its silhouette.
pub fn distance(at: Vec2, time: F32) -> F32 {
  point = at - hub
  if abs(point.x) > 2 { return 1 }

  vane = min(
    taper(point, vec2(0, 0), vec2(1, 0), 0.025, 0.025),
    taper(point, vec2(1, 0), vec2(1.35, 0), 0.05, 0.17),
  )
  min(min(tower(point), wheel(point, time)), min(vane, circle(point, vec2(0, 0), 0.12)))
}

fn tower(point: Vec2) -> F32 {
  mirrored = vec2(abs(point.x), point.y)
  legs = taper(mirrored, vec2(0, 0), vec2(0.56, 4), 0.03, 0.04)
  zigzag = abs(fract(point.y / 0.8) * 2 - 1) * point.y * 0.14
  braces = max(abs(mirrored.x - zigzag) - 0.015, -point.y)
  min(legs, braces)
}

fn wheel(point: Vec2, time: F32) -> F32 {
  radius = point.length()
  if radius < 0.1 { return 1 }

  across_sail = abs(fract(point.y.atan2(point.x) / tau * 12 - time) - 0.5) - 0.3
  max(across_sail * radius * tau / 12, abs(radius - 0.54) - 0.26)
}
