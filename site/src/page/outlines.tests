import ../life/scenes { with_ike_backed }

test "the area round a ring holds all of its male, whenever he dances or spars there" {
  var world = with_ike_backed().own, view = Camera(960, 600)
  view.zoom_at(vec2(480, 300), each(F32(1), 4))
  while world.date.year() < 3 {
    for _ in 0..7 { world.step() }
    for id, male in world.males {
      duel = world.duels.first_where(duel => duel.involves(id) and duel.ticks > 0)
      if not male.is_dancing() and duel is none { continue }
      area = around_dancer(world.males[duel?.holder else id].ring(), view)
      for corner in [vec2(-0.9, 0), vec2(0.9, 1.3)] {
        offset = corner * poses.size_of(male)
        point = to_picture(male.body.at + vec2(offset.x, 0), height: male.body.height + offset.y)
        expect area.contains(Area { center: view.to_window(point), size: Vec2.zero() })
      }
    }
  }
}
