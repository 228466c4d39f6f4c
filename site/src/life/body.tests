test "a bird lands on its goal, even if that changed in mid-flight" (x: i8, y: i8, change_at: u8) {
  var body = Body { at: Vec2.zero() }
  for _ in 0..change_at { _ = body.travel(shading.vec2(20, 0)) }

  goal = shading.vec2(F32(x), F32(y)) / 5
  var ticks = 0
  while not body.travel(goal) and ticks < 600 { ticks += 1 }
  expect body.at == goal and body.height == 0
}
