import shading { vec2 }
import test_tabs { open_tab }
import ./life/prairie
import ./viewer { Color, Viewer }

with test_tabs

test "a browser without a GPU is told what it lacks" {
  expect open_tab("/").is_visible("This page needs WebGPU.")
}

test "a warm dawn over blades of grass gives way to a winter's night" {
  set_time_limit(5m)
  var viewer = Viewer()
  meadow = vec2(-21, 3)

  viewer.look()
  (dawn, grass) = (viewer.color(vec2(-4, 0), height: 12), viewer.colors(meadow, 0, 0.7))
  expect dawn.r > 220 and dawn.r > dawn.b + 50
  expect grass.all(color => color.g > color.b + 15)
  greens = grass.map(color => color.g).sorted()
  expect greens[6] > greens[0] + 15

  viewer.pass(73)
  viewer.look()
  (night, snow) = (viewer.color(vec2(-4, 0), height: 12), viewer.color(meadow))
  expect night.r < 90 and night.b > night.r
  expect snow.b > snow.g and snow.b > 140
}

fn is_buff(color: Color) -> Bool { color.r > 210 and color.g > 185 and color.b > 140 }
fn is_orange(color: Color) -> Bool { color.r > 220 and color.g > 120 and color.b < 110 }

test "males show orange air sacs on the side that they face, and pale hens stand watching" {
  set_time_limit(5m)
  var viewer = Viewer()
  viewer.pass(3)
  viewer.look()
  dancers = viewer.twin.males.filter(male => male.is_dancing() and viewer.sees_clearly(male.body))
  expect dancers.any(male => male.body.facing > 0) and dancers.any(male => male.body.facing < 0)
  for male in dancers {
    expect is_orange(viewer.color(male.body.at + vec2(0.56 * male.body.facing, 0), height: 0.6))
  }

  hens = viewer.twin.hens.filter(hen => hen.presence == 1 and viewer.sees_clearly(hen.body))
  expect not hens.is_empty()
  for hen in hens { expect viewer.colors(hen.body.at, 0.55, 0.5).any(is_buff) }
}

test "last year's rings are still in the grass, and the thickets have berries" {
  set_time_limit(5m)
  var viewer = Viewer()
  viewer.pass(88 + 59)
  viewer.look()
  sites = List
    .filled_by(prairie.sites.size, site => site)
    .sorted_by(site => viewer.twin.rings.depth(site))
  (untrodden, deepest) = (prairie.sites[sites[0]], prairie.sites[sites[sites.size - 1]])
  expect viewer.colors(deepest + vec2(0, -1), 0, 0.8).count(color => color.r > color.g - 12) >= 4
  expect viewer.colors(untrodden + vec2(0, -1), 0, 0.8).count(color => color.r < color.g - 30) >= 4

  bush = prairie.thickets[3] + vec2(0, -2.5)
  expect [0.4, 0.6, 0.8, 1.0].any(
    height => viewer.colors(bush, F32(height), 2).any(color => color.r > 2 * color.g)
  )
}

fn is_decoy_blue(color: Color) -> Bool { color.b > 170 and color.b > color.r + 50 }

test "a tap on the grass puts a decoy there, and a tap on the decoy takes it away" {
  set_time_limit(5m)
  var viewer = Viewer()
  place = vec2(-19, 5)
  viewer.tap(place)
  viewer.look()
  expect is_decoy_blue(viewer.color(place, height: 0.5))

  viewer.tap(place, height: 0.5)
  viewer.look()
  expect not is_decoy_blue(viewer.color(place, height: 0.5))
}
