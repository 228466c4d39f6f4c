const frame = Area { center: vec2(0, 0), size: vec2(100, 60) }

test "a label stays where it's wanted if that's clear, and has no room in a frame that's full" {
  wanted = Area { center: vec2(7, 3), size: vec2(20, 5) }
  expect find_room(wanted, [Area { center: vec2(7, 9), size: vec2(6, 6) }], frame) == wanted
  expect find_room(wanted, [Area { center: vec2(0, 0), size: vec2(62, 52) }], frame) is none
}

fn area_at(x: i8, y: i8, size: Vec2) -> Area { Area { center: vec2(F32(x), F32(y) / 2) / 2, size } }

test "a label goes as near as any place on a grid that has room to spare" (
  at: (i8, i8),
  others: [(i8, i8); 12],
) {
  (wanted, taken) =
    (area_at(at.0, at.1, vec2(20, 5)), others.map(((x, y)) => area_at(x, y, vec2(14, 12))))
  room = find_room(wanted, taken, frame)
  for x in -39..=39 {
    for y in -27..=27 {
      place = vec2(F32(x), F32(y))
      is_clear = taken.all(
        other => (other.center.x - place.x).abs() > 17.5 or (other.center.y - place.y).abs() > 9
      )
      if not is_clear { continue }
      found = room else panic("there's room at {x}, {y}")
      expect (found.center - wanted.center).length() <= (place - wanted.center).length() + 0.01
    }
  }
}

test "the largest room is as large as any on a grid that has room to spare" (
  others: [(i8, i8); 4],
) {
  taken = others.map(((x, y)) => area_at(x, y, vec2(30, 20)))
  room = largest_room(taken, frame, 1) else panic("four of them can't fill the frame")
  expect Area { ..frame, size: frame.size + 0.01 }.contains(room)
  grid = List.filled_by(11 * 7, k => vec2(F32(k % 11 - 5), F32(k / 11 - 3)) * 10)
  for start in grid {
    for end in grid.filter(end => end.x > start.x and end.y > start.y) {
      spare = Area.between(start - 1.1, end + 1.1)
      if taken.any(other => other.overlaps(spare)) { continue }
      expect room.size.x * room.size.y >= (end.x - start.x) * (end.y - start.y) - 0.1
    }
  }
}

test "a broad room is better than a larger one that's too narrow" {
  taken = [Area.between(vec2(-50, -30), vec2(29, 14))]
  expect largest_room(taken, frame, 1) == Area.between(vec2(-50, 15), vec2(50, 30))
  expect largest_room(taken, frame, 20) == Area.between(vec2(30, -30), vec2(50, 30))
}
