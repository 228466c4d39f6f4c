// Aims the camera between the panels.
import ../life/male { Male }
import ../life/world { World }
import ../picture/camera { Camera }
import ./outlines
import ./placing { Area }

// A strip that's narrower than this many pixels is of little use, however long it is.
const useful_breadth: F32 = 80

// Tells the camera which part of the window the panels leave open, and returns that.
pub fn look_between(edit camera: Camera, panels: [Area]) -> ignorable Area {
  window = outlines.of_window(camera)
  opening = placing.largest_room(panels, window, useful_breadth) else window
  camera.set_opening(opening.top_left(), opening.bottom_right())
  opening
}

// Brings a male and his decoys to the middle of the opening, unless they're all clear already. If
// he's too far from them to show both, it shows him.
pub fn show(edit camera: Camera, male: Male, world: World, panels: [Area]) {
  if parts_of(male, world, camera).all(part => is_clear(part, camera, panels)) { return }
  opening = look_between(edit camera, panels)
  while not fits(placing.around(parts_of(male, world, camera)), opening) and camera.back_away() {}

  whole = placing.around(parts_of(male, world, camera))
  subject = if fits(whole, opening) { whole } else { outlines.around_male(male, camera) }
  camera.drag(opening.center - subject.center)
}

// He goes round his ring as he dances, so all of it counts.
fn parts_of(male: Male, world: World, camera: Camera) -> List<Area> {
  var parts = world.decoys.all
    .filter(decoy => decoy.ring == male.ring())
    .map(decoy => outlines.around_decoy(decoy.at, camera))
  if male.is_at_ring() { parts.push(outlines.around_dancer(male.ring(), camera)) }
  parts + [outlines.around_male(male, camera)]
}

fn fits(area: Area, opening: Area) -> Bool {
  opening.contains(Area { ..area, center: opening.center })
}

fn is_clear(area: Area, camera: Camera, panels: [Area]) -> Bool {
  outlines.of_window(camera).contains(area) and not panels.any(panel => panel.overlaps(area))
}
