import shading { direction, vec2 }
import ../life/decoys { Decoy }
import ../life/prairie
import ../life/running { run_for, run_until }
import ../life/worlds { Worlds }
import ../picture/grouse { Figure }
import ../picture/light { Light }

// Any time in a prairie's first two springs, or between them.
type Second = Int where 0 <= it < 150

fn middle(male: Male) -> Vec2 {
  camera.to_picture(male.body.at, height: male.body.height + 0.5)
}

// A body is 1.6 long. These keep a little to each side of that, so that rounding decides no tap.
const within_a_body: F32 = 1.5
const beyond_a_body: F32 = 1.65

fn scale_of(male: Male) -> F32 { poses.size_of(male) * camera.scale_at(male.body.at) }

// Places all round a male, within a body's length of him.
fn places_round(male: Male) -> List<Vec2> {
  farthest = within_a_body * scale_of(male)
  List.filled_by(24, k => middle(male) + direction(F32(k) * 2.4) * (farthest * F32(k + 17) / 40))
}

// Returns false if the tap isn't on the grass.
fn put_decoy(edit worlds: Worlds, at: Vec2) -> Bool {
  :grass(ground, beside) = target_at(worlds.own, at) else return false
  worlds.meddle(:put(ground, beside))
}

test "a decoy that's put beside a dancer, and nearer to no other male, is his alone" (
  seed: u16,
  second: Second,
) {
  set_time_limit(5m)
  var worlds = Worlds(seed)
  run_for(edit worlds, second)
  for id, male in worlds.own.males {
    if not male.is_dancing() { continue }
    for at in places_round(male) {
      nearest = worlds.own.males.min_by(other => (middle(other) - at).length())
      var tried = copy worlds
      if nearest != male or not put_decoy(edit tried, at) { continue }
      company = tried.own.company()
      expect company[id].decoys == 1 and company.sum(one => Int(one.decoys)) == 1
    }
  }
}

test "a decoy with no male at his ring near it goes by the rings" (seed: u16, second: Second) {
  set_time_limit(5m)
  var worlds = Worlds(seed)
  run_for(edit worlds, second)
  males = worlds.own.males
  at_home = males.filter(male => prairie.distance(male.body.at, male.ring()) < 1.21)
  for at in males.flat_map(places_round) + prairie.sites.map(site => camera.to_picture(site)) {
    is_alone = at_home.all(male => (middle(male) - at).length() > beyond_a_body * scale_of(male))
    var tried = copy worlds
    if not is_alone or not put_decoy(edit tried, at) { continue }
    expect tried.own.decoys.all == [Decoy(camera.to_ground(at), males.map(male => male.ring()))]
  }
}

test "a decoy in a feeding male's ring is his when he's back, and one beside him at the berries isn't" {
  var worlds = Worlds(1), tried = 0
  run_for(edit worlds, 20)
  run_until(edit worlds, now => now.own.males.any(male => male.stamina.activity == :feeding))
  for id, male in worlds.own.males {
    if male.stamina.activity != :feeding { continue }
    ring = camera.to_picture(male.ring())
    if worlds.own.males.any(other => (middle(other) - ring).length() < 2) { continue }
    var later = copy worlds
    if not put_decoy(edit later, ring) { continue }
    for at in places_round(male)[20..] { _ = put_decoy(edit later, at) }
    expect later.own.decoys.all.size > 1
    run_until(edit later, now => now.own.males[id].is_dancing())
    expect later.own.company()[id].decoys == 1
      and later.own.decoys.all[0].ring == later.own.males[id].ring()
    tried += 1
  }

  expect tried > 0
}

// A place in the picture, given in a figure's own measure, with x forward and y up.
fn place_on(figure: Figure, point: Vec2) -> Vec2 {
  (body, offset) = (figure.body, point * figure.size)
  forward = max(body.facing.abs(), 0.55) * (if body.facing < 0 { -1 } else { 1 })
  camera.to_picture(body.at + vec2(offset.x * forward, 0), height: body.height + offset.y)
}

// Its breast, rump, back and belly, and a dancer's air sac and head.
fn places_on_body(figure: Figure) -> List<Vec2> {
  var points: List<Vec2> = [vec2(0.4, 0.54), vec2(-0.4, 0.5), vec2(0, 0.77), vec2(0, 0.27)]
  if figure.display == 1 and figure.stoop == 0 { points.extend([vec2(0.55, 0.5), vec2(0.7, 0.72)]) }
  points.map(point => place_on(figure, point))
}

fn could_reach(figure: Figure, at: Vec2) -> Bool {
  (at - place_on(figure, vec2(0, 0.6))).length() < figure.size * camera.scale_at(figure.body.at)
}

fn is_aimed_at(target: Target, figure: Figure, world: World) -> Bool {
  match target {
    :decoy(at) => figure.is_wooden and figure.body.at == at
    :bird(:male(id)) => figure.is_male and figure.body.at == world.males[id].body.at
    :bird(:hen(id)) => {
      hen = world.hens[id]
      (not figure.is_male and figure.body == hen.body)
        or (hen.plan == :leading_chicks
          and poses.brood_of(hen).any(chick => chick.body == figure.body))
    }
    :grass(_, _) | :sky => false
  }
}

test "a tap on a body goes to its owner, unless another is painted in front there" (
  seed: u16,
  second: Second,
) {
  set_time_limit(5m)
  var worlds = Worlds(seed)
  for _ in 0..2 { worlds.meddle(:back(worlds.own.underdog())) }
  run_for(edit worlds, second)
  world = worlds.own
  figures = poses.figures(world, Light(world.date, 0).time)
  for figure in figures {
    in_front =
      figures.filter(other => other.body.at.y + other.lead >= figure.body.at.y + figure.lead)
    for at in places_on_body(figure) {
      target = target_at(world, at)
      expect in_front.any(other => could_reach(other, at) and is_aimed_at(target, other, world))
    }
  }
}
