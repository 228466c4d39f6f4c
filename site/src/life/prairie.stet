// The lie of the land: an oval of open grass to dance on, with berry thickets well outside it.
import shading { Vec2, direction, vec2 }

pub const oval = vec2(17, 14)
pub const ring_radius: F32 = 0.95
pub const thicket_radius: F32 = 2.6
pub const thickets = [vec2(-23, -12), vec2(22, -14), vec2(-17.5, 9.5), vec2(17.5, 9), vec2(-3, -20)]

// The places where a male may tread a ring. They're laid out as a sunflower's seeds are, which
// keeps them apart without putting them in rows.
pub const sites: List<Vec2> = List
  .filled_by(90, k => direction(F32(k) * 2.39996) * (1.85 * (F32(k) + 0.5).sqrt()))
  .filter(site => (site / oval).length() < 1)

pub fn distance(a: Vec2, b: Vec2) -> F32 { (a - b).length() }

// This falls from 1 at the same place to a half at `reach`, and quickly beyond.
pub fn closeness(a: Vec2, b: Vec2, reach: F32) -> F32 { 1 / (1 + (distance(a, b) / reach).powi(4)) }

pub fn nearest_thicket(at: Vec2) -> Vec2 {
  thickets.min_by(thicket => distance(thicket, at)) else panic("the prairie has no thickets")
}
