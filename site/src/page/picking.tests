import shading { direction }
import ../life/male { Male }
import ../life/worlds { Worlds }
import ../picture/poses

type Second = Int where 0 <= it < 150

// A prairie at any time in its first two springs, or between them.
fn prairie_at(seed: u16, second: Second) -> Worlds {
  var worlds = Worlds(seed)
  for _ in 0..second * 60 { worlds.step() }
  worlds
}

fn middle(male: Male) -> Vec2 {
  camera.to_picture(male.body.at, height: male.body.height + 0.5)
}

// Places all round a male, up to a body's length from him.
fn places_round(male: Male) -> List<Vec2> {
  length = 1.5 * poses.size_of(male) * camera.scale_at(male.body.at)
  List.filled_by(24, k => middle(male) + direction(F32(k) * 2.4) * (length * F32(k + 17) / 40))
}

// Returns false if the tap isn't on the grass.
fn put_decoy(edit worlds: Worlds, at: Vec2) -> Bool {
  :grass(ground) = target_at(worlds.own, at) else return false
  worlds.meddle(:put(ground))
}

test "a decoy that's put beside a dancer, and nearer to no other male, is his alone" (
  seed: u16,
  second: Second,
) {
  set_time_limit(5m)
  worlds = prairie_at(seed, second)
  for id, male in worlds.own.males {
    if not male.is_dancing() { continue }
    for at in places_round(male) {
      nearest = worlds.own.males.min_by(other => (middle(other) - at).length())
      var tried = copy worlds
      if nearest != male or not put_decoy(edit tried, at) { continue }
      company = tried.own.company()
      expect company[id].decoys == 1 and company.sum(one => Int(one.decoys)) == 1
    }
  }
}
