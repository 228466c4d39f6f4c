import shading { vec2 }
import test_tabs { open_tab }
import ./viewer { Color, Viewer }

with test_tabs

test "a browser without a GPU is told what it lacks" {
  expect open_tab("/").is_visible("This page needs WebGPU.")
}

test "a warm dawn over blades of grass gives way to a winter's night" {
  set_time_limit(5m)
  var viewer = Viewer()
  meadow = vec2(-21, 3)
  viewer.pass(10)
  viewer.look()
  (dawn, grass) = (viewer.color(vec2(-4, 0), height: 12), viewer.colors(meadow, 0, 0.7))
  expect dawn.r > 220 and dawn.r > dawn.b + 50
  expect grass.all(color => color.g > color.b + 15)
  greens = grass.map(color => color.g).sorted()
  expect greens[6] > greens[0] + 15

  viewer.pass(72)
  viewer.look()
  (night, snow) = (viewer.color(vec2(-4, 0), height: 12), viewer.color(meadow))
  expect night.r < 90 and night.b > night.r
  expect snow.b > snow.g and snow.b > 140
}

fn is_orange(color: Color) -> Bool { color.r > 220 and color.g > 120 and color.b < 110 }

test "dancing males show their orange air sacs on the side that they face" {
  set_time_limit(5m)
  var viewer = Viewer()
  viewer.look()
  dancers = viewer.twin.males.filter(male => male.body.facing.abs() == 1 and male.body.at.y > 0)
  expect dancers.any(male => male.body.facing > 0) and dancers.any(male => male.body.facing < 0)
  for male in dancers {
    expect is_orange(viewer.color(male.body.at + vec2(0.56 * male.body.facing, 0), height: 0.6))
  }
}
