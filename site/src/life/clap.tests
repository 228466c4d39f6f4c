// What a clap does to one prairie.
import ../rules/opinion { MaleId, Visit }
import ../rules/season { HenId, hen_count }
import ./acts { act_on }
import ./calendar { Date, ticks_per_second }
import ./running { run_for, run_to, run_until, start_of }
import ./world { World }

fn every_hen() -> List<Int> { List.filled_by(hen_count, id => id) }

// Runs on until some hen fits the description.
fn await_hen(edit world: World, fits: fn(World, HenId) -> Bool) -> HenId {
  while world.date.phase() == :spring {
    if every_hen().first_where(id => fits(world, id)) is some(id) { return id }
    world.step()
  }

  panic("there was no such hen this spring")
}

fn is_at_home(world: World, id: HenId) -> Bool { world.hens[id].body.at == world.hens[id].home }

test "hens who are out forget at once and take fright, and nothing else changes" {
  var world = World(each(1, 2))
  act_on(edit world, :back(world.underdog()))
  run_for(edit world, each(6, 20, 35))
  before = copy world
  world.clap()

  expect world.males == before.males and world.duels == before.duels
  expect world.rings == before.rings and world.decoys == before.decoys
  expect world.date == before.date and world.annals == before.annals
  expect world.company().all(company => company.hens == 0)
  for id, hen in world.hens {
    expect hen.body == before.hens[id].body
    expect if is_at_home(before, id) { hen == before.hens[id] } else { hen.plan is :fleeing(_) }
    expect if before.season.hens[id].mate is none {
      world.season.hens[id].visits.is_empty()
    } else {
      world.season.hens[id] == before.season.hens[id]
    }
  }
}

test "a frightened hen goes home, sets out two seconds later, and chooses among three to five" {
  var world = World(1)
  run_for(edit world, 6)
  id = each(every_hen().filter(id => world.season.hens[id].visits.size == 2))
  world.clap()
  while not is_at_home(world, id) {
    expect world.hens[id].plan is :fleeing(_) and world.season.hens[id].visits.is_empty()
    world.step()
  }

  run_until(edit world, now => now.hens[id].plan is not :fleeing(_))
  for _ in 0..120 {
    expect world.hens[id].plan == :waiting and is_at_home(world, id)
    world.step()
  }

  expect world.hens[id].plan is :approaching(_)
  run_to(edit world, start_of(:summer))
  courtship = world.season.hens[id]
  expect 3 <= courtship.visits.size <= 5
  expect courtship.mate is some(mate) and courtship.has_visited(mate)
  expect world.season.matings.sum() >= 38
}

test "more claps don't delay a hen who's on her way home, or back in the grass" {
  var once = World(1)
  id = await_hen(edit once, (world, id) => world.season.hens[id].visits.size == 2)
  once.clap()
  var often = copy once
  while once.hens[id].plan is :fleeing(_) | :waiting {
    often.clap()
    expect often.hens[id] == once.hens[id]
    once.step()
    often.step()
  }

  expect often.hens[id].plan is :approaching(_)
}

// The tick at which each hen first leaves her nest, if there's a clap at second 15.
fn departures(take world: World, has_clap: Bool) -> List<Int?> {
  var ticks: List<Int?> = List.filled(hen_count, none)
  run_for(edit world, 6)
  hidden = every_hen().filter(id => is_at_home(world, id))
  if has_clap { world.clap() }
  while world.date.phase() == :spring {
    world.step()
    for id in hidden {
      if ticks[id] is none and world.hens[id].plan != :waiting { ticks[id] = world.date.ticks }
    }
  }

  ticks
}

test "hens who are hidden at a clap set out just when they would have" {
  world = World(each(1, 2))
  undisturbed = departures(world, false)
  expect undisturbed.any(tick => tick is some(at) and at / ticks_per_second == 30)
  expect departures(world, true) == undisturbed
}

test "a hen who has chosen flees too, but keeps her mate, stays home, and leads chicks" {
  var world = World(1)
  is_leaving = each(false, true)
  id = await_hen(edit world, (now, id) => if is_leaving {
    now.hens[id].plan == :going_home
  } else {
    now.hens[id].plan is :preening(_)
  })

  (courtship, unclapped) = (copy world.season.hens[id], copy world)
  var calm = unclapped
  world.clap()
  while world.hens[id].plan is :fleeing(_) {
    if is_leaving { expect world.hens[id].body == calm.hens[id].body }
    world.step()
    calm.step()
  }

  while world.date.phase() == :spring {
    expect world.hens[id].plan == :nesting and is_at_home(world, id)
    world.clap()
    world.step()
  }

  expect world.season.hens[id] == courtship and world.hens[id].plan == :leading_chicks
}

test "a hen who is still fleeing as the summer starts goes on to her nest, and stays there" {
  var world = World(1)

  // Left alone, they would all have chosen by then.
  for _ in 0..9 {
    run_for(edit world, 5)
    world.clap()
  }

  run_to(edit world, Date { ticks: start_of(:summer).ticks - 1 })
  world.clap()
  late = every_hen().filter(id => world.hens[id].plan == :fleeing(true))
  expect not late.is_empty()
  while world.date.year() == 1 {
    for id in late {
      expect world.hens[id].plan is :fleeing(_)
        or (world.hens[id].plan == :nesting and is_at_home(world, id))
    }

    world.step()
  }
}

// Gathers the decoys and claps, and returns this hen's visits to a male as an onlooker sees them.
fn later_visits(edit world: World, id: HenId, male: MaleId) -> List<Visit> {
  world.decoys.gather()
  world.clap()
  var seen = List<Visit>()
  while world.date.phase() == :spring {
    (plan, company) = (copy world.hens[id].plan, world.company()[male])
    world.step()
    if plan is :watching(host, stamps_before) and host == male and world.hens[id].plan == :waiting {
      stamps = u16(world.males[male].stamina.stamps - stamps_before)
      seen.push(Visit { male, stamps, hens: company.hens - 1, decoys: 0 })
    }
  }

  seen
}

test "a male whom she visits again is judged by the new visit alone, without his old decoys" {
  var world = World(1), revisits = 0
  ike = world.underdog()
  act_on(edit world, :back(ike))
  while world.date.phase() == :spring {
    world.step()
    for id, hen in world.hens {
      visits = world.season.hens[id].visits
      if hen.plan != :accepting(ike) or hen.ticks_on_plan > 0 or visits.size != 3 { continue }
      expect visits.any(visit => visit.male == ike and visit.decoys == 3)
      var clapped = copy world
      seen = later_visits(edit clapped, id, ike)
      expect clapped.season.hens[id].visits.filter(visit => visit.male == ike) == seen
      expect clapped.annals.springs[0].favorite?.had_decoys
        == (clapped.season.most_chosen() == ike and world.season.matings[ike] > 0)
      revisits += seen.size
    }
  }

  expect revisits > 0
}

test "a clap every five seconds leaves every hen without a mate, but only for that spring" {
  var world = World(1)
  while world.date.phase() == :spring {
    world.clap()
    run_for(edit world, 5)
  }

  while world.date.year() == 1 {
    expect world.season.matings.sum() == 0 and world.hens.all(hen => hen.plan != :leading_chicks)
    world.step()
  }

  run_to(edit world, start_of(:summer, year: 2))
  expect world.season.matings.sum() >= 38
}

test "from the first tick of the summer to the last of the winter, a clap changes nothing" {
  var world = World(1)
  run_to(edit world, start_of(:summer))
  while world.date.year() == 1 {
    before = copy world
    world.clap()
    expect not world.can_clap() and world.hens == before.hens and world.season == before.season
    world.step()
  }

  expect world.can_clap()
}

test "an underdog who is backed halfway through the spring does far better after a clap" {
  var quiet = 0, clapped = 0
  for seed in 0..12 {
    var world = World(seed)
    run_for(edit world, 22)
    underdog = world.underdog()
    act_on(edit world, :back(underdog))
    var flushed = copy world
    flushed.clap()
    run_to(edit world, start_of(:summer))
    run_to(edit flushed, start_of(:summer))
    quiet += world.season.matings[underdog]
    clapped += flushed.season.matings[underdog]
  }

  expect clapped >= 4 * quiet and clapped >= 12 * 10
}
