test "a place on the ground is found again from its pixel" (x: i8, y: i8) {
  (camera, ground) = (Camera(1280, 800), vec2(F32(x), F32(y)) / 8)
  found = to_ground(camera.from_window(camera.to_window(to_picture(ground))))
  expect (found - ground).length() < 0.001
}

test "no window sees past the picture's edges" (width: u16, height: u16) {
  view = Camera(F32(width), F32(height)).view()
  slack = view.size.length() * 0.0001
  expect view.top_left.x >= -half_width - slack
  expect view.top_left.x + view.size.x <= half_width + slack
  expect view.top_left.y + view.size.y <= bottom + slack
}
