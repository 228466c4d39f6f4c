test "the headlines follow a backed male from obscurity to a tradition" {
  var world = World(1)
  backed = copy world.males[world.males.find_where(male => male.identity.vigor == 11) else 0]
  name = backed.identity.name
  world.decoys.surround(backed.ring())
  expect headline(world) == "Nobody is in fashion yet."

  while world.date.second() < 40 { world.step() }
  expect headline(world) == "{name}, an ordinary dancer, is all the rage, with a little help."

  while world.date.phase() != :winter { world.step() }
  expect headline(world) == "The rings where {name} danced will outlast the snow."

  while world.date.year() < 3 or world.date.phase() != :winter { world.step() }
  expect headline(world) == "{name}'s Ground is a tradition, begun with decoys in year 1."
}

test "on a prairie without decoys, the news counts the hens who chose and credits no help" {
  var world = World(1)
  while world.date.second() < 45 { world.step() }
  expect headline(world).ends_with(" is in fashion.")

  while world.date.phase() != :summer { world.step() }
  mates = world.season.hens.filter_map(hen => hen.mate).sorted()
  star = mates.max_by(one => mates.count(other => other == one)) else panic("nobody mated")
  (identity, won) = (world.males[star].identity, mates.count(mate => mate == star))
  who = "{identity.name}, {talent(identity.vigor)},"
  expect headline(world) == "{who} won {won} of this spring's {mates.size} matings."
  expect origin(world.annals.grounds[0]) == "begun in year 1"
}

test "the standings and the annals name the same favorite, even after a tie" {
  var ties = 0
  for seed in 0..40 {
    var world = World(seed)
    world.copying = 5
    while world.date.phase() != :summer { world.step() }
    (top, entry) = (standings(world), world.annals.entries[0])
    expect (top[0].name, top[0].matings) == (entry.name, entry.matings)
    if top[1].matings == top[0].matings { ties += 1 }
  }

  expect ties > 0
}
