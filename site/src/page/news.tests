test "the headlines follow a backed male from obscurity to a tradition" {
  var world = World(1)
  backed = copy world.males[world.males.find_where(male => male.identity.vigor == 11) else 0]
  name = backed.identity.name
  world.decoys.surround(backed.ring())
  expect headline(world) == "Nobody is in fashion yet."

  while world.date.second() < 40 { world.step() }
  expect headline(world) == "{name}, an ordinary dancer, is all the rage, with a little help."

  while world.date.phase() != :winter { world.step() }
  expect headline(world) == "The rings where {name} danced will outlast the snow."

  while world.date.year() < 3 or world.date.phase() != :winter { world.step() }
  expect headline(world) == "{name}'s Ground is a tradition, begun with decoys in year 1."
}
