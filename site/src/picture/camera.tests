test "a place on the ground is found again from its pixel" (x: i8, y: i8) {
  (camera, ground) = (Camera(1280, 800), vec2(F32(x), F32(y)) / 8)
  found = to_ground(camera.from_window(camera.to_window(to_picture(ground))))
  expect (found - ground).length() < 0.001
}

test "while its opening is the whole window, no window sees past the picture's edges" (
  width: u16,
  height: u16,
  moves: List<(i16, i16, u8)>,
) {
  var camera = Camera(F32(width), F32(height))
  for (x, y, tenths) in moves {
    camera.drag(vec2(F32(x), F32(y)))
    camera.zoom_at(vec2(F32(y), F32(x)), F32(tenths) / 10)
  }

  view = camera.view()
  slack = view.size.length() * 0.0001
  expect view.top_left.x >= -half_width - slack
  expect view.top_left.x + view.size.x <= half_width + slack
  expect view.top_left.y + view.size.y <= bottom + slack
}

test "the picture's edges come as far in as the opening's, and stay put when the panels go" {
  var camera = Camera(844, 360)
  camera.set_opening(vec2(300, 50), vec2(844, 280))
  camera.drag(vec2(2000, -2000))
  corner = camera.to_window(vec2(-half_width, bottom))
  expect (corner - vec2(300, 280)).length() < 0.01

  camera.set_opening(vec2(0, 0), vec2(844, 360))
  camera.resize(844, 360)
  camera.drag(vec2(10, -10))
  expect camera.to_window(vec2(-half_width, bottom)) == corner
  camera.drag(vec2(-10, 10))
  expect (camera.to_window(vec2(-half_width, bottom)) - vec2(290, 290)).length() < 0.01
}

test "a phone that's turned shows what it would have if it had been opened that way" {
  var camera = Camera(390, 800)
  camera.resize(800, 390)
  expect camera == Camera(800, 390)
}

test "once it has backed away to the picture's width, zooming out doesn't zoom in" {
  var camera = Camera(390, 800)
  while camera.back_away() {}
  camera.zoom_at(vec2(195, 400), 0.9)
  expect (camera.view().size.x - 2 * half_width).abs() < 0.01
}

test "zooming in keeps the same place under the pointer" {
  var camera = Camera(1280, 800)
  before = camera.from_window(vec2(900, 500))
  camera.zoom_at(vec2(900, 500), 3)
  expect (camera.from_window(vec2(900, 500)) - before).length() < 0.001
  expect (camera.view().size.y - 10).abs() < 0.001
}
