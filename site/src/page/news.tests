import shading { vec2 }
import ../life/annals { Favorite, Tally }
import ../life/running { at_second, run_to, start_of }
import ../life/scenes { with_ike_backed }

test "the headlines follow a backed male from obscurity to a tradition" {
  var worlds = Worlds(1)
  backed = worlds.own.males.find_where(male => male.identity.vigor == 11) else 0
  name = copy worlds.own.males[backed].identity.name
  worlds.meddle(:back(backed))
  expect headline(worlds) == "Nobody is in fashion yet."

  run_to(edit worlds, at_second(40))
  expect headline(worlds) == "{name}, an ordinary dancer, is all the rage, with a little help."

  run_to(edit worlds, start_of(:winter))
  expect headline(worlds) == "The rings where {name} danced will outlast the snow."

  run_to(edit worlds, start_of(:winter, year: 3))
  expect headline(worlds) == "{name}'s Ground is a tradition, begun with decoys in year 1."
}

test "on a prairie without decoys, the news counts the hens who chose and credits no help" {
  var worlds = Worlds(1)
  run_to(edit worlds, at_second(45))
  expect headline(worlds).ends_with(" is in fashion.")

  run_to(edit worlds, start_of(:summer))
  mates = worlds.own.season.hens.filter_map(hen => hen.mate).sorted()
  star = mates.max_by(one => mates.count(other => other == one)) else panic("nobody mated")
  (identity, won) = (worlds.own.males[star].identity, mates.count(mate => mate == star))
  who = "{identity.name}, {talent(identity.vigor)},"
  expect headline(worlds) == "{who} won {won} of this spring's {mates.size} matings."
  expect origin(worlds.own.annals.grounds[0]) == "begun in year 1"
}

test "the standings and the annals name the same favorite, even after a tie" {
  var ties = 0
  for seed in 0..40 {
    var world = World(seed)
    world.copying = 5
    run_to(edit world, start_of(:summer))
    (top, favorite) = (standings(world), world.annals.springs[0].favorite)
    expect favorite?.name == top[0].name and favorite?.matings == top[0].matings
    if top[1].matings == top[0].matings { ties += 1 }
  }

  expect ties > 0
}

fn second_sentence(worlds: Worlds) -> Text? {
  (_, rest) = headline(worlds).cut_text(" matings. ")
  rest.map(words => Text(words))
}

test "a spring's result says what he won without decoys, and who won there" {
  var worlds = with_ike_backed()
  for (year, expected) in [
    (1, "Without decoys, he won 0 and Milo won 20."),
    (4, "Without decoys, he won 26."),
    (5, "Without decoys, Roscoe won 36."),
  ] {
    run_to(edit worlds, start_of(:summer, year: year))
    expect second_sentence(worlds) == expected
    worlds.switch()
    expect headline(worlds).ends_with(" matings.")
    expect List
      .filled_by(male_count, id => matings_without_decoys(worlds, id))
      .all(won => won is none)
    worlds.switch()
  }
}

test "the comparison begins with the first decoy, and outlasts it" {
  var worlds = Worlds(1)
  worlds.meddle(:gather)
  run_to(edit worlds, start_of(:summer))
  expect headline(worlds) == "Milo, an ordinary dancer, won 20 of this spring's 40 matings."
  expect matings_without_decoys(worlds, 20) is none
  worlds.meddle(:back(0))
  worlds.meddle(:gather)
  expect second_sentence(worlds) == "Without decoys, he won 20."
  expect matings_without_decoys(worlds, 20) == 20
}

test "the second sentence names the other prairie's favorite as its standings do, even after a tie" {
  var ties = 0
  for seed in 0..40 {
    var worlds = Worlds(seed)
    worlds.set_copying(5)
    worlds.meddle(:back(0))
    run_to(edit worlds, start_of(:summer))
    (ours, theirs) = (standings(worlds.own)[0], standings(worlds.other()))
    who = if theirs[0].id == ours.id { "Without decoys, he" } else { " and {theirs[0].name}" }
    expect headline(worlds).ends_with("{who} won {theirs[0].matings}.")
    if theirs[1].matings == theirs[0].matings { ties += 1 }
  }

  expect ties > 0
}

// Claps can leave a spring without a mating, but both prairies hear them. To find just one that has
// no mating, this asks before the spring is over.
test "nothing is added if no hen chose on one of the prairies" {
  var seen = Set<(Bool, Bool)>()
  for seed in 0..6 {
    var worlds = Worlds(seed)
    worlds.meddle(:back(0))
    while worlds.own.date.second() < 30 {
      worlds.step()
      chose = (worlds.own.season.matings.sum() > 0, worlds.other().season.matings.sum() > 0)
      expect outcome(worlds).contains("Without decoys") == (chose.0 and chose.1)
      seen.add(chose)
    }
  }

  expect seen.size == 4
}

fn caption(won: Int, at_each_ring: [Int]) -> Text {
  favorite = Favorite { year: 1, name: "Otis", vigor: 9, matings: won, had_decoys: false }
  tallies = at_each_ring.map(matings => Tally { ring: vec2(0, 0), matings })
  summary(Spring { year: 1, favorite: if won > 0 { favorite } else { none }, tallies, grounds: [] })
}

test caption {
  3, [3, 1] => "Otis won 3 of 4 matings. Hens chose at 2 rings."
  2, [3, 1] => "Otis won 2 of 4 matings. Hens chose at 2 rings."
  1, [1]    => "Otis won 1 of 1 mating. Hens chose at 1 ring."
  0, []     => "No hen chose a mate."
}
