import shading { Vec2, vec2 }
import test_tabs { BrowserTab, css, open_blank_tab, open_tab, wait }
import ./picture/camera { Camera, to_picture }

with test_tabs

const lens = Camera(960, 600)

data Color { r: Int, g: Int, b: Int }

// The test's GPU is slow, so it draws only when `look` asks it to.
fn open_prairie() -> BrowserTab {
  tab = open_blank_tab()
  tab.add_gpu()
  tab.resize(960, 600)
  tab.set_frame_rate(4)
  tab.visit("/")
  tab.set_gpu_drawing(false)
  tab
}

fn look(tab: BrowserTab) {
  tab.set_gpu_drawing(true)
  wait(500ms)
  tab.set_gpu_drawing(false)
}

fn color_at(tab: BrowserTab, picture: Vec2) -> Color {
  pixel = lens.to_window(picture)
  color = tab.color_at(css("canvas"), pixel.x, pixel.y)
  Color { r: color.r, g: color.g, b: color.b }
}

test "a browser without a GPU is told what it lacks" {
  expect open_tab("/").is_visible("This page needs WebGPU.")
}

test "a warm dawn over green grass gives way to a winter's night" {
  set_time_limit(3m)
  tab = open_prairie()
  (low_sky, meadow) = (vec2(-4, -11.5), to_picture(vec2(-21, 0)))
  wait(10s)
  look(tab)
  (dawn, grass) = (color_at(tab, low_sky), color_at(tab, meadow))
  expect dawn.r > 220 and dawn.r > dawn.b + 50
  expect grass.g > grass.b + 20

  wait(70s)
  look(tab)
  (night, snow) = (color_at(tab, low_sky), color_at(tab, meadow))
  expect night.r < 90 and night.b > night.r
  expect snow.b > snow.g and snow.b > grass.b + 50
}

test "blades of grass stand out from one another" {
  set_time_limit(3m)
  tab = open_prairie()
  wait(10s)
  look(tab)
  greens = List.filled_by(12, k => color_at(tab, vec2(-22 + F32(k) * 0.08, 9)).g)
  roughness = List.filled_by(11, k => (greens[k + 1] - greens[k]).abs()).sum()
  expect roughness > 50
}
