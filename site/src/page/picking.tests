import shading { direction }
import ../life/decoys { Decoy }
import ../life/prairie
import ../life/worlds { Worlds }

type Second = Int where 0 <= it < 150

// A prairie at any time in its first two springs, or between them.
fn prairie_at(seed: u16, second: Second) -> Worlds {
  var worlds = Worlds(seed)
  for _ in 0..second * 60 { worlds.step() }
  worlds
}

fn middle(male: Male) -> Vec2 {
  camera.to_picture(male.body.at, height: male.body.height + 0.5)
}

fn length_of(male: Male) -> F32 { 1.5 * poses.size_of(male) * camera.scale_at(male.body.at) }

// Places all round a male, up to a body's length from him.
fn places_round(male: Male) -> List<Vec2> {
  List.filled_by(
    24,
    k => middle(male) + direction(F32(k) * 2.4) * (length_of(male) * F32(k + 17) / 40),
  )
}

// Returns false if the tap isn't on the grass.
fn put_decoy(edit worlds: Worlds, at: Vec2) -> Bool {
  :grass(ground, beside) = target_at(worlds.own, at) else return false
  worlds.meddle(:put(ground, beside))
}

test "a decoy that's put beside a dancer, and nearer to no other male, is his alone" (
  seed: u16,
  second: Second,
) {
  set_time_limit(5m)
  worlds = prairie_at(seed, second)
  for id, male in worlds.own.males {
    if not male.is_dancing() { continue }
    for at in places_round(male) {
      nearest = worlds.own.males.min_by(other => (middle(other) - at).length())
      var tried = copy worlds
      if nearest != male or not put_decoy(edit tried, at) { continue }
      company = tried.own.company()
      expect company[id].decoys == 1 and company.sum(one => Int(one.decoys)) == 1
    }
  }
}

test "a decoy with no male at his ring near it goes by the rings" (seed: u16, second: Second) {
  set_time_limit(5m)
  worlds = prairie_at(seed, second)
  males = worlds.own.males
  at_home = males.filter(male => prairie.distance(male.body.at, male.ring()) < 1.21)
  for at in males.flat_map(places_round) + prairie.sites.map(site => camera.to_picture(site)) {
    is_alone = at_home.all(male => (middle(male) - at).length() > length_of(male) * 1.1)
    var tried = copy worlds
    if not is_alone or not put_decoy(edit tried, at) { continue }
    expect tried.own.decoys.all == [Decoy(camera.to_ground(at), males.map(male => male.ring()))]
  }
}

test "a decoy in a feeding male's ring is his when he's back, and one beside him at the berries isn't" {
  var worlds = prairie_at(1, 20), tried = 0
  while not worlds.own.males.any(male => male.stamina.activity == :feeding) { worlds.step() }
  for id, male in worlds.own.males {
    if male.stamina.activity != :feeding { continue }
    ring = camera.to_picture(male.ring())
    if worlds.own.males.any(other => (middle(other) - ring).length() < 2) { continue }
    var later = copy worlds
    if not put_decoy(edit later, ring) { continue }
    for at in places_round(male)[20..] { _ = put_decoy(edit later, at) }
    expect later.own.decoys.all.size > 1
    while not later.own.males[id].is_dancing() { later.step() }
    expect later.own.company()[id].decoys == 1
      and later.own.decoys.all[0].ring == later.own.males[id].ring()
    tried += 1
  }

  expect tried > 0
}
