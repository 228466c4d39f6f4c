// What the picture shows, read back from its pixels.
import shading { vec2 }
import test_tabs
import ./life/decoys { Decoy }
import ./life/hen { Hen }
import ./life/prairie
import ./life/world { World }
import ./picture/camera { to_picture }
import ./picture/light { Light }
import ./picture/motes
import ./picture/poses
import ./picture/thickets
import ./picture/windmill
import ./viewer { Color, Viewer, is_decoy_blue }

with test_tabs

fn is_buff(color: Color) -> Bool { color.r > 210 and color.g > 185 and color.b > 140 }
fn is_red(color: Color) -> Bool { color.r > 2 * color.g }
fn is_orange(color: Color) -> Bool { color.r > 220 and color.g > 120 and color.b < 110 }

fn has_just_chosen(hen: Hen) -> Bool { hen.plan is :preening(_) and 30 < hen.ticks_on_plan < 90 }

// How many hens stand or fly between the viewer and the middle of a decoy.
fn hens_in_front(world: World, decoy: Decoy) -> Int {
  middle = to_picture(decoy.at, height: 0.43)
  world.hens.count(
    hen => hen.presence == 1
      and hen.body.at.y > decoy.at.y
      and (to_picture(hen.body.at, height: hen.body.height + 0.4) - middle).length() < 0.45
  )
}

fn is_lost_in_crowd(world: World, decoy: Decoy) -> Bool {
  hens_in_front(world, decoy) >= 2
    and world.males.all(male => (to_picture(male.body.at) - to_picture(decoy.at)).length() > 1.1)
}

test "a warm dawn over blades of grass gives way to a winter's night" {
  set_time_limit(20m)
  var viewer = Viewer()
  meadow = vec2(-21, 3)

  viewer.look()
  (dawn, grass) = (viewer.color(vec2(-4, 0), height: 12), viewer.colors(meadow, 0, 0.7))
  expect viewer.color(vec2(windmill.hub.x, 0), height: -windmill.hub.y).r < 110
  expect dawn.r > 220 and dawn.r > dawn.b + 50
  expect grass.all(color => color.g > color.b + 15)
  greens = grass.map(color => color.g).sorted()
  expect greens[6] > greens[0] + 15

  viewer.pass(73)
  viewer.look()
  (night, snow) = (viewer.color(vec2(-4, 0), height: 12), viewer.color(meadow))
  expect night.r < 90 and night.b > night.r
  expect snow.b > snow.g and snow.b > 140

  flakes = motes.all(viewer.twin, Light(viewer.twin.date, 0))
    .filter(flake => flake.radius > 0.09 and flake.at.length() < 10)
  expect flakes.size > 5
  expect flakes.all(flake => viewer.color(vec2(flake.at.x, 0), height: -flake.at.y).r > 180)
}

test "males show orange air sacs on the side that they face, and pale hens stand watching" {
  set_time_limit(20m)
  var viewer = Viewer()
  viewer.pass(3)
  viewer.look()
  dancers = viewer.twin.males.filter(male => male.is_dancing() and viewer.sees_clearly(male.body))
  expect dancers.any(male => male.body.facing > 0) and dancers.any(male => male.body.facing < 0)
  for male in dancers {
    sac = vec2(0.51 * male.body.facing, 0.55) * poses.size_of(male)

    // A blade of grass may cross part of it.
    expect viewer.colors(male.body.at + vec2(sac.x, 0), sac.y, 0.16).any(is_orange)
  }

  hens = viewer.twin.hens.filter(hen => hen.presence == 1 and viewer.sees_clearly(hen.body))
  expect not hens.is_empty()
  for hen in hens {
    head = hen.body.at + vec2(0.3 * hen.body.facing, 0)
    expect viewer.colors(head, 0.72, 0.16).any(is_buff)
  }
}

test "in the second summer, there are rings in the grass, berries on the bushes and chicks about" {
  set_time_limit(20m)
  var viewer = Viewer()
  viewer.pass(88 + 59)
  viewer.look()
  sites = List
    .filled_by(prairie.sites.size, site => site)
    .sorted_by(site => viewer.twin.rings.depth(site))
  (untrodden, deepest) = (prairie.sites[sites[0]], prairie.sites[sites[sites.size - 1]])
  expect viewer.colors(deepest + vec2(0, -1), 0, 0.8).count(color => color.r > color.g - 12) >= 4
  expect viewer.colors(untrodden + vec2(0, -1), 0, 0.8).count(color => color.r < color.g - 30) >= 4

  berries =
    thickets.plant().filter(leaf => leaf.is_berry and leaf.foot.y > 0 and 0.7 < leaf.offset.y < 1)
  seen = berries.count(
    berry => viewer.colors(berry.foot + vec2(berry.offset.x, 0), berry.offset.y, 0.2).any(is_red)
  )
  expect seen >= 10

  mothers = viewer.twin.hens.filter(hen => hen.plan == :leading_chicks and hen.body.at.x.abs() < 12)
  chicks = mothers.flat_map(poses.brood_of)
  expect chicks.count(chick => is_orange(viewer.color(chick.body.at, height: 0.22))) >= 5
}

test "a heart rises from a hen who has chosen, and the ground glows around a famous male" {
  set_time_limit(20m)
  var viewer = Viewer()
  viewer.look_when(
    world => world.hens.any(has_just_chosen) and world.males.any(male => male.fame > 6)
  )
  hen = viewer.twin.hens.first_where(has_just_chosen) else panic("she was just found")
  heart = viewer.color(hen.body.at, height: 1.2 + F32(hen.ticks_on_plan) / 100)
  expect heart.r > 240 and heart.g < 110 and heart.b > heart.g

  star = viewer.twin.males.max_by(male => male.fame) else panic("there are always males")
  around = List.filled_by(12, k => viewer.color(star.ring() + shading.direction(F32(k) * 0.52) * 2))
  expect around.count(color => color.r > color.g) >= 10
}

test "a tap on the grass puts a decoy and its shadow there, and a tap on the decoy takes it away" {
  set_time_limit(20m)
  var viewer = Viewer()
  place = vec2(-19, 5)
  viewer.tap(place)
  viewer.look()
  expect is_decoy_blue(viewer.color(place, height: 0.5))
  in_shadow = viewer.color(place + vec2(0.15, 0.7))

  viewer.tap(place, height: 0.5)
  viewer.look()
  expect not is_decoy_blue(viewer.color(place, height: 0.5))
  expect viewer.color(place + vec2(0.15, 0.7)).g > in_shadow.g + 20
}

test "a decoy is seen though several hens stand in front of it" {
  set_time_limit(20m)
  var viewer = Viewer()
  viewer.click("Back an underdog")
  viewer.look_when(world => world.decoys.all.any(decoy => is_lost_in_crowd(world, decoy)))
  for decoy in viewer.twin.decoys.all {
    if is_lost_in_crowd(viewer.twin, decoy) { expect viewer.shows_decoy(decoy.at) }
  }
}
