// Aims the camera between the panels.
import ../picture/camera { Camera }
import ./placing { Area }

// A strip that's narrower than this many pixels is of little use, however long it is.
const useful_breadth: F32 = 80

// Tells the camera which part of the window the panels leave open, and returns that.
pub fn look_between(edit camera: Camera, panels: [Area]) -> ignorable Area {
  opening = placing.largest_room(panels, window_of(camera), useful_breadth) else window_of(camera)
  camera.set_opening(opening.top_left(), opening.bottom_right())
  opening
}

pub fn window_of(camera: Camera) -> Area { Area { center: camera.window / 2, size: camera.window } }
