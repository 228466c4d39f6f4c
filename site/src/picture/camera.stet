// There are three kinds of place. A place on the *ground* has y running toward the viewer. The
// ground is painted on a flat *picture*, where far things are higher and smaller. The *window*
// shows a part of that picture, and is measured in pixels.
import shading { Camera2d, Vec2, clamp, vec2 }

const eye_distance: F32 = 52
const eye_height: F32 = 28

// The picture's edges. It has no top, since the sky goes on upward from the skyline.
pub const half_width: F32 = 34
pub const bottom: F32 = 13.5
pub const skyline: F32 = -9.5

// How much larger a thing looks at this place on the ground than at the middle.
pub fn scale_at(ground: Vec2) -> F32 { eye_distance / (eye_distance - ground.y) }

pub fn to_picture(ground: Vec2, height: F32 = 0) -> Vec2 {
  vec2(ground.x, eye_height - height) * scale_at(ground) - vec2(0, eye_height)
}

// A place in the sky gives the ground on the skyline below it.
pub fn to_ground(picture: Vec2) -> Vec2 {
  scale = 1 + max(picture.y, skyline) / eye_height
  vec2(picture.x / scale, eye_distance - eye_distance / scale)
}

const first_center = vec2(0, -1.5)

// The *opening* is the part of the window that the panels leave clear. The picture's edges can be
// dragged as far in as its edges, so that no bird has to stay under a panel.
pub type Camera {
  pub readonly window: Vec2,
  center: Vec2 = first_center,
  zoom: F32 = 1,
  opening_from: Vec2 = vec2(0, 0),
  opening_to: Vec2,
}

pub fn Camera.new(width: F32, height: F32) -> Camera {
  var camera = Camera { window: vec2(1, 1), opening_to: vec2(1, 1) }
  camera.resize(width, height)
  camera
}

pub fn Camera.resize(edit self, width: F32, height: F32) {
  window = vec2(max(width, 1), max(height, 1))
  if window == @window { return }

  // A tall window has to look up at the sky, and shouldn't go on doing so once it's turned.
  if @center.y >= bottom - @view().size.y / 2 - 0.01 { @center.y = max(@center.y, first_center.y) }
  @window = window
  @zoom = max(@zoom, @least_zoom())
  @set_opening(vec2(0, 0), window)
  @stay_on_picture()
}

// This moves nothing by itself, so the picture doesn't jump when a panel goes.
pub fn Camera.set_opening(edit self, top_left: Vec2, bottom_right: Vec2) {
  (@opening_from, @opening_to) = (top_left, bottom_right)
}

// If a panel's going has left it past an edge, it may stay there, but goes no farther.
pub fn Camera.drag(edit self, pixels: Vec2) {
  (least, most) = @range()
  @center = within(@center - pixels / @pixels_per_unit(), least.min(@center), most.max(@center))
}

// What's under the pixel stays there, unless an edge of the picture is in the way.
pub fn Camera.zoom_at(edit self, pixel: Vec2, factor: F32) {
  if factor == 1 { return }
  anchor = @from_window(pixel)
  @zoom = clamp(@zoom * factor, min(@least_zoom(), @zoom), 5)
  @center += anchor - @from_window(pixel)
  @stay_on_picture()
}

// Zooms out a little, which may be farther than the viewer can. Returns false if the window already
// shows the picture's whole width.
pub fn Camera.back_away(edit self) -> Bool {
  zoom = max(@zoom * 0.9, @zoom_to_show(2 * half_width))
  if zoom >= @zoom { return false }
  @zoom = zoom
  true
}

// A narrow window can zoom out until it shows the whole dancing ground.
fn Camera.least_zoom(self) -> F32 { min(@zoom_to_show(46), 1) }

fn Camera.zoom_to_show(self, width: F32) -> F32 { @window.x / @unzoomed_pixels_per_unit() / width }

pub fn Camera.pixels_per_unit(self) -> F32 { @unzoomed_pixels_per_unit() * @zoom }

// A narrow window gets more sky, and a very wide one gets less.
fn Camera.unzoomed_pixels_per_unit(self) -> F32 {
  clamp(@window.y / 30, @window.x / (2 * half_width), @window.x / 22)
}

fn Camera.stay_on_picture(edit self) {
  (least, most) = @range()
  @center = within(@center, least, most)
}

// Where the center may be. The skyline comes no lower than the middle of the window, or of the
// opening if that's lower, unless the picture's bottom would then show.
fn Camera.range(self) -> (Vec2, Vec2) {
  from = (@opening_from - @window / 2) / @pixels_per_unit()
  to = (@opening_to - @window / 2) / @pixels_per_unit()
  most = vec2(half_width, bottom) - to
  (vec2(-half_width - from.x, skyline - max((from.y + to.y) / 2, 0)).min(most), most)
}

fn within(place: Vec2, least: Vec2, most: Vec2) -> Vec2 { place.max(least).min(most) }

pub fn Camera.view(self) -> Camera2d {
  size = @window / @pixels_per_unit()
  Camera2d { top_left: @center - size / 2, size }
}

pub fn Camera.to_window(self, picture: Vec2) -> Vec2 {
  (picture - @view().top_left) * @pixels_per_unit()
}

pub fn Camera.from_window(self, pixel: Vec2) -> Vec2 {
  @view().top_left + pixel / @pixels_per_unit()
}
