import shading { vec2 }
import ../life/running { run_for }
import ../life/worlds { Worlds }
import ../picture/camera { to_picture }

fn panel(left: F32, top: F32, right: F32, bottom: F32) -> Area {
  Area.between(vec2(left, top), vec2(right, bottom))
}

// Windows with a card open, and their panels, near enough.
table Layout | width: F32 | height: F32 {
  tiny       | 320        | 480
  upright    | 360        | 640
  sideways   | 568        | 320
  wide       | 844        | 360
  desktop    | 960        | 600
}

fn panels_of(layout: Layout) -> List<Area> {
  match layout {
    :tiny => [panel(8, 8, 312, 284), panel(8, 386, 312, 468)]
    :upright => [panel(8, 8, 352, 420), panel(8, 546, 352, 628)]
    :sideways => [panel(8, 8, 296, 222), panel(390, 8, 560, 47), panel(8, 226, 560, 308)]
    :wide => [panel(8, 8, 296, 240), panel(666, 8, 836, 47), panel(75, 304, 769, 348)]
    :desktop => [
      panel(16, 16, 336, 124), panel(672, 16, 944, 135), panel(16, 270, 304, 530),
      panel(48, 543, 912, 588),
    ]
  }
}

type Second = Int where 0 <= it < 100
type Tenths = Int where 4 <= it <= 50

test "a male is shown with his decoys from any view, wherever he is, and then the camera rests" (
  seed: u16,
  second: Second,
  zoom: Tenths,
  drag: (i16, i16),
  layout: Layout,
) {
  set_time_limit(5m)
  var worlds = Worlds(seed), start = Camera(layout.width, layout.height)
  run_for(edit worlds, second)
  panels = panels_of(layout)
  start.zoom_at(start.window / 2, F32(zoom) / 10)
  start.drag(vec2(F32(drag.0), F32(drag.1)))
  for male in worlds.own.males {
    var world = copy worlds.own, view = copy start
    world.decoys.surround(male.ring())
    show(edit view, male, world, panels)
    for area in world.decoys.all.map(decoy => outlines.around_decoy(decoy.at, view))
        + [outlines.around_male(male, view)] {
      expect Area.between(vec2(0, 0), view.window).contains(area)
      expect not panels.any(other => other.overlaps(area))
    }

    shown = copy view
    show(edit view, male, world, panels)
    expect view == shown
  }
}

test "a phone turns to a male who's out of view, and a wide window has no need to" {
  world = World(1)
  tad = world.males[14]
  var phone = Camera(390, 800), desktop = Camera(1280, 800)
  expect not outlines.is_in_view(tad.body.at, phone) and outlines.is_in_view(tad.body.at, desktop)
  show(edit phone, tad, world, [])
  show(edit desktop, tad, world, [])
  expect (phone.to_window(to_picture(tad.ring())).x - 195).abs() < 0.01
  expect desktop == Camera(1280, 800)
}
