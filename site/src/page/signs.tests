import ../life/male { Male }
import ../life/prairie
import ../life/running { run_for }
import ../life/scenes { with_ike_backed }
import ../life/world { World }
import ../picture/camera { scale_at }
import ../picture/poses
import ./outlines { around_dancer, around_decoy, around_male }

test "labels keep clear of each other, and one whose ground is out of view is left out" {
  signs = [vec2(0, 0), vec2(2, 0), vec2(19, 0)].map(ground => Sign { ground, size: vec2(160, 44) })
  [some(first), some(second), none] =
    arrange(signs, [], [], () => [], Camera(390, 800)) else panic("the wrong labels were placed")
  expect not first.overlaps(second)
}

fn place_label(sign: Sign, world: World, panels: List<Area>, view: Camera) -> Area? {
  taken = panels + world.decoys.all.map(decoy => around_decoy(decoy.at, view))
  rings = world.males.map(male => around_dancer(male.ring(), view))
  arrange([sign], taken, rings, () => world.males.map(male => around_male(male, view)), view)[0]
}

fn box_at(foot: Vec2, height: F32, size: Vec2, view: Camera) -> Area {
  Area {
    center: view.to_window(to_picture(foot, height: height + size.y / 2)),
    size: size * (scale_at(foot) * view.pixels_per_unit()),
  }
}

fn box_of(male: Male, view: Camera) -> Area {
  box_at(male.body.at, male.body.height, vec2(1.8, 1.3) * poses.size_of(male), view)
}

type Second = Int where 0 <= it < 70
type Tenths = Int where 5 <= it <= 50

test "at any zoom, a label shows on open grass just while its ground's middle is in view" (
  second: Second,
  site: u8,
  zoom: Tenths,
  shift: (i8, i8),
  is_phone: Bool,
  open_rows: u8,
) {
  set_time_limit(5m)
  var world = with_ike_backed().own
  var view = if is_phone { Camera(390, 800) } else { Camera(960, 600) }
  run_for(edit world, second)
  sign = Sign { ground: prairie.sites[site % prairie.sites.size], size: vec2(170, 44) }
  view.zoom_at(view.window / 2, F32(zoom) / 10)
  aim = view.window * (vec2(F32(shift.0), F32(shift.1)) / 220 + 0.5)
  view.drag(aim - view.to_window(to_picture(sign.ground)))

  window = Area { center: view.window / 2, size: view.window }
  panels: List<Area> = [0, 1].map(edge => Area {
    center: view.window * vec2(0.5, F32(edge)),
    size: vec2(960, view.window.y - F32(open_rows) * 2),
  })

  fixtures = panels + world.decoys.all.map(decoy => box_at(decoy.at, 0, vec2(1.3, 0.93), view))
  is_in_view =
    window.contains(Area { center: view.to_window(to_picture(sign.ground)), size: Vec2.zero() })
  if place_label(sign, world, panels, view) is some(label) {
    expect is_in_view and window.contains(label)
    dancers = world.males.filter(male => male.is_dancing()).map(male => box_of(male, view))
    expect not (fixtures + dancers).any(thing => label.overlaps(thing))
  } else if is_in_view {
    things = fixtures + world.males.map(male => box_of(male, view))
    for k in 0..50 * 50 {
      center = view.window * vec2(F32(k % 50), F32(k / 50)) / 50
      room = Area { center, size: sign.size + vec2(8, 8) + view.pixels_per_unit() * 0.4 }
      expect not window.contains(room) or things.any(thing => room.overlaps(thing))
    }
  }
}
