import shading { vec2 }
import ../rules/opinion { male_count }
import ../rules/season { hen_count }
import ./acts { Act, act_on, place }
import ./calendar { Phase }
import ./running { run_for, run_to, start_of }
import ./scenes { with_ike_backed }

fn favorites(world: World) -> List<Text?> {
  world.annals.springs.map(spring => spring.favorite.map(star => "{star.name} {star.matings}"))
}

test "backing Ike changes five years of favorites on one prairie, and none on the other" {
  var worlds = with_ike_backed()
  run_to(edit worlds, start_of(:summer, year: 5))
  expect favorites(worlds.own) == ["Ike 33", "Ike 21", "Harlan 23", "Pike 23", "Flint 19"]
  expect favorites(worlds.other()) == ["Milo 20", "Pike 35", "Pike 32", "Pike 26", "Roscoe 36"]
}

// Dice can't be compared, but the birds would soon show a difference in them.
fn expect_alike(a: World, b: World) {
  expect a.date == b.date and a.copying == b.copying and a.decoys == b.decoys
  expect a.males == b.males and a.hens == b.hens and a.duels == b.duels
  expect a.season == b.season and a.rings == b.rings and a.annals == b.annals
}

// Asks for an act as the page would.
fn ask_for(edit worlds: Worlds, act: Act) {
  match act {
    :put(x, y) => worlds.meddle(:put(place(x, y), none))
    :back(id) => worlds.meddle(:back(id))
    :pick_up_oldest => if worlds.own.decoys.all.first()?.at is some(at) {
      worlds.meddle(:pick_up(at))
    }
    :gather => worlds.meddle(:gather)
    :set_copying(copying) => worlds.set_copying(copying)
    :clap => worlds.clap()
    :switch => worlds.switch()
  }
}

// Each of the two plain worlds is told only what its prairie should hear of.
test "each prairie is just what it would have been by itself" (seed: u16, acts: [Act; 12]) {
  set_time_limit(5m)
  var worlds = Worlds(seed), meddled = World(seed), left_alone = World(seed), is_away = false
  for act in acts {
    ask_for(edit worlds, act)
    if act == :switch { is_away = not is_away }
    if not (act.moves_decoys() and is_away) { act_on(edit meddled, act) }
    if not act.moves_decoys() { act_on(edit left_alone, act) }

    run_for(edit worlds, 7)
    run_for(edit meddled, 7)
    run_for(edit left_alone, 7)

    expect_alike(worlds.own, meddled)
    expect_alike(worlds.other(), left_alone)
    expect_alike(worlds.shown(), if is_away { left_alone } else { meddled })
  }
}

test "a clap reaches both prairies, whichever is shown, and doesn't part them" {
  (has_decoys, is_away) = (each(false, true), each(false, true))
  var worlds = if has_decoys { with_ike_backed() } else { Worlds(1) }
  var meddled = copy worlds.own, left_alone = World(1)
  if is_away { worlds.switch() }
  for tick in 0..1200 {
    if tick == 600 {
      worlds.clap()
      meddled.clap()
      left_alone.clap()
    }

    worlds.step()
    meddled.step()
    left_alone.step()
  }

  expect_alike(worlds.own, meddled)
  expect_alike(worlds.other(), left_alone)
  expect worlds.have_parted() == has_decoys and worlds.is_other_shown == is_away
}

fn all_birds() -> List<Bird> {
  List.filled_by(male_count, id => Bird.male(id)) + List.filled_by(hen_count, id => Bird.hen(id))
}

test "a bird is on both prairies while it lives on both, if it saw the first decoy put down" {
  (year, phase) = each((1, Phase.spring), (2, :winter), (3, :spring))
  var worlds = Worlds(1)
  worlds.meddle(:gather)
  run_to(edit worlds, start_of(phase, year: year))
  var witnesses = all_birds().map(bird => (bird, worlds.own.individual(bird)))
  expect all_birds().all(bird => worlds.is_on_both(bird))

  for later in year + 1..=year + 4 {
    worlds.meddle(:back(worlds.own.underdog()))
    run_to(edit worlds, start_of(:summer, year: later))
    worlds.meddle(:gather)
    witnesses.retain(
      ((bird, who)) => worlds.own.individual(bird) == who and worlds.other().individual(bird) == who
    )
    expect all_birds().filter(bird => worlds.is_on_both(bird)) == witnesses.map(seen => seen.0)
  }

  expect 0 < witnesses.size < male_count
}

test "birds born after a decoy that changed nothing are different birds, though they're just alike" {
  var worlds = Worlds(1)
  worlds.meddle(:put(vec2(30, 0), none))
  run_to(edit worlds, start_of(:spring, year: 8))
  expect worlds.own.males == worlds.other().males and worlds.own.hens == worlds.other().hens
  for bird in all_birds() {
    expect worlds.is_on_both(bird) == (bird is :hen(id) and worlds.own.hens[id].first_year == 1)
  }
}
