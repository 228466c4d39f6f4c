import ../life/prairie { distance }
import ../life/running { at_second, run_to }
import ../rules/season { hen_count }

fn is_between(place: Vec2, from: Vec2, to: Vec2) -> Bool {
  distance(from, place) + distance(place, to) < distance(from, to) + 0.001
}

test "every hen's dotted lines run all the way to the males she has visited, and nowhere else" {
  var world = World(each(1, 2))
  run_to(edit world, at_second(each(12, 25, 50)))
  expect world.season.hens.any(hen => not hen.visits.is_empty())

  for id in 0..hen_count {
    hen = world.hens[id].body.at
    males = world.season.hens[id].visits.map(visit => world.males[visit.male].body.at)
    dots = pointing_out(:hen(id), world).map(mark => mark.center)
    expect dots.all(dot => dot == hen or males.any(male => is_between(dot, male, hen)))
    for male in males {
      for tenth in 0..=10 {
        expect dots.any(dot => distance(dot, male.mix(hen, F32(tenth) / 10)) < 0.55)
      }
    }
  }
}
