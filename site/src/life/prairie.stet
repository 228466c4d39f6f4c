// The lie of the land: an oval of open grass to dance on, with berry thickets well outside it.
import shading { Vec2, direction, vec2 }

const oval_center = vec2(0, -1.5)
const oval_radii = vec2(20, 15)
pub const ring_radius: F32 = 1.2
pub const thicket_radius: F32 = 2.6

pub const thickets = [
  vec2(-26, -15), vec2(25, -17), vec2(-13.5, 14), vec2(13.8, 13.8), vec2(4, -22),
]

// The places where a male may tread a ring. They're laid out as a sunflower's seeds are, which
// keeps them apart without putting them in rows.
pub const sites: List<Vec2> = List
  .filled_by(90, k => direction(F32(k) * 2.39996) * (2.2 * (F32(k) + 0.5).sqrt()))
  .filter(site => (site / oval_radii).length() < 1)
  .map(site => site + oval_center)

pub fn distance(a: Vec2, b: Vec2) -> F32 { (a - b).length() }

// This falls from 1 at the same place to a half at `reach`, and quickly beyond.
pub fn closeness(a: Vec2, b: Vec2, reach: F32) -> F32 { 1 / (1 + (distance(a, b) / reach).powi(4)) }

pub fn nearest_thicket(at: Vec2) -> Vec2 {
  thickets.min_by(thicket => distance(thicket, at)) else panic("the prairie has no thickets")
}

// A place in the long grass just outside the oval.
pub fn margin(angle: F32) -> Vec2 { oval_center + direction(angle) * oval_radii * 1.15 }
