import shading
import ../rules/opinion { Visit }
import ../rules/stamina { stamp_cost }
import ./acts { Act, act_on }
import ./running { at_second, last_tick_of, run_for, run_to, run_until, start_of }

fn expect_honest_energy(before: Male, after: Male) {
  (at, gain) = (after.body.at, after.stamina.energy - before.stamina.energy)
  if gain > 0 {
    expect prairie.distance(at, prairie.nearest_thicket(at)) <= prairie.thicket_radius
  }

  if after.stamina.stamps > before.stamina.stamps {
    expect gain == -stamp_cost
    expect prairie.distance(at, after.ring()) <= prairie.ring_radius
  }
}

test "a male stamps only in his ring, and gains energy only in a thicket" {
  var world = World(each(1, 2))
  for _ in 0..calendar.year_ticks * 2 {
    before = copy world.males
    world.step()
    for id, male in world.males { expect_honest_energy(before[id], male) }
  }

  expect world.males.any(male => male.stamina.stamps > 200)
}

test "a ring outlasts the winter, and grass that nobody danced on stays standing" {
  var world = World(1)
  ring = world.males[0].site
  run_to(edit world, start_of(:spring, year: 2))
  expect world.rings.depth(ring) > 0.03
  expect List.filled_by(prairie.sites.size, site => world.rings.depth(site)).has(0)
}

test "each stamp wears a ring by one, and one more for each hen there, and a year heals a quarter" {
  var world = World(1)
  _ = back_ordinary_male(edit world)
  var wear: List<Int> = world.rings.wear.map(worn => Int(worn))
  for _ in 0..calendar.year_ticks * 2 {
    before = copy world
    world.step()
    if world.date.year() > before.date.year() { wear = wear.map(worn => worn * 3 / 4) }
    for id, male in before.males {
      if world.males[id].stamina.stamps == male.stamina.stamps { continue }
      wear[male.site] = min(wear[male.site] + 1 + hens_attending(id, before, world), 1500)
    }

    expect world.rings.wear == wear
  }
}

// How many hens set off to a male with an even id in the next three seconds. Given longer, males
// would fight over the trodden rings, and crowds would hide the rings' own pull.
fn departures_to_even_males(take world: World) -> Int {
  var departures = 0
  for _ in 0..180 {
    world.step()
    departures += world.hens.count(
      hen => hen.ticks_on_plan == 0 and hen.plan is :approaching(id) and id % 2 == 0
    )
  }

  departures
}

test "hens who have no habits yet are drawn to rings that are well trodden" {
  var fresh = 0, trodden = 0
  for seed in 0..30 {
    var world = World(seed)
    fresh += departures_to_even_males(copy world)
    for id in 0..male_count by 2 {
      for _ in 0..6 { world.rings.tread(world.males[id].site, 250) }
    }

    trodden += departures_to_even_males(world)
  }

  expect trodden * 2 > fresh * 3
}

fn expect_at_his_ring(world: World, hen: Int, male: Int) {
  body = world.hens[hen].body
  expect prairie.distance(body.at, world.males[male].ring()) < 2 and not body.is_flying()
}

// For whatever has been recorded since `before`.
fn expect_made_in_person(world: World, before: Season) {
  for id, now in world.season.hens {
    earlier = before.hens[id]
    for visit in now.visits[earlier.visits.size..] { expect_at_his_ring(world, id, visit.male) }
    if earlier.mate is none and now.mate is some(mate) {
      expect_at_his_ring(world, id, mate)
      expect world.males[mate].is_dancing()
    }
  }
}

test "each visit and each choice is made at the male's ring, and stands for the whole year" {
  var world = World(each(1, 2))
  while world.date.ticks < calendar.year_ticks - 1 {
    before = copy world.season
    world.step()
    expect_made_in_person(world, before)
    for id, now in world.season.hens {
      earlier = before.hens[id]
      for visit in now.visits[earlier.visits.size..] {
        expect visit.stamps <= world.males[visit.male].identity.vigor
      }

      if earlier.mate is not none { expect now.mate == earlier.mate }
      if earlier.mate is none and now.mate is some(mate) {
        expect opinion.favorite(now.visits, world.copying) == mate
      }
    }
  }

  expect world.season.matings.sum() >= 35
}

test "a hen keeps to the favorite whom she set off back to, though the copying is then changed" {
  var world = World(each(1, 2)), favorites = Map<Int, MaleId?>(), outdated = 0
  _ = back_ordinary_male(edit world)
  while world.date.phase() == :spring {
    world.copying = if world.date.ticks / 90 % 2 == 0 { 95 } else { 5 }
    before = copy world.season
    world.step()
    for id, now in world.season.hens {
      favorite = opinion.favorite(now.visits, world.copying)
      if world.hens[id].plan is :accepting(_) and not favorites.has(id) { favorites[id] = favorite }
      if now.mate == before.hens[id].mate { continue }
      expect favorites.get(id) == some(now.mate)
      if now.mate != favorite { outdated += 1 }
    }
  }

  expect outdated > 0
}

fn back_ordinary_male(edit world: World) -> Int {
  id = world.males.find_where(male => male.identity.vigor is 10..=11)
    else panic("nobody is ordinary")
  act_on(edit world, :back(id))

  id
}

test "three decoys win an ordinary male several times the matings that he'd have had" {
  var alone = 0, backed = 0
  for seed in 0..6 {
    var plain = World(seed), meddled = World(seed)
    id = back_ordinary_male(edit meddled)
    run_to(edit plain, start_of(:winter))
    run_to(edit meddled, start_of(:winter))
    alone += plain.season.matings[id]
    backed += meddled.season.matings[id]
  }

  expect backed >= 4 * alone and backed >= 6 * 10
}

fn males_near(world: World, place: shading.Vec2) -> Int {
  world.males.count(male => prairie.distance(male.ring(), place) < 7)
}

test "lesser males crowd toward a new celebrity" {
  var newcomers = 0
  for seed in 0..6 {
    var world = World(seed)
    id = back_ordinary_male(edit world)
    ring = world.males[id].ring()
    newcomers -= males_near(world, ring)
    run_to(edit world, start_of(:winter))
    newcomers += males_near(world, ring)
  }

  expect newcomers >= 6 * 3
}

test "males fight over rings, but never share one" {
  var world = World(3), has_seen_duel = false
  for _ in 0..calendar.year_ticks * 2 {
    world.step()
    has_seen_duel = has_seen_duel or not world.duels.is_empty()
    expect Set.of(world.males.map(male => male.site)).size == male_count
    fighters = world.duels.flat_map(duel => [duel.challenger, duel.holder])
    expect Set.of(fighters).size == fighters.size
  }

  expect has_seen_duel
}

fn is_challenger_stronger(world: World, duel: Duel) -> Bool {
  world.males[duel.challenger].stamina.energy > world.males[duel.holder].stamina.energy
}

test "a male who is given decoys in the middle of a fight keeps them" {
  var world = World(1)
  is_challenger = each(true, false)
  run_until(
    edit world,
    now => now.duels.any(duel => duel.ticks == 50 and is_challenger_stronger(now, duel)),
  )

  duel = copy (world.duels.first_where(duel => duel.ticks == 50) else panic("it was just found"))
  id = if is_challenger { duel.challenger } else { duel.holder }
  act_on(edit world, :back(id))
  run_for(edit world, 5)
  expect world.company()[id].decoys == 3
  expect world.males[id].is_dancing() and not world.males[id].body.is_flying()
}

test "within eight years, every male has given way to somebody's son" {
  var world = World(1)
  run_to(edit world, start_of(:winter, year: 8))
  expect world.males.all(male => male.identity.father is not none)
  expect Set.of(world.males.map(male => male.identity.name)).size == male_count
  expect world.season.matings.sum() >= 35
}

test "a yearling's father mated last spring, even if he died in the same winter" {
  var world = World(each(0, 1)), orphans = 0
  for year in 1..=7 {
    run_to(edit world, last_tick_of(year))
    before = copy world
    world.step()
    chosen = before.season.hens.filter_map(hen => hen.mate).map(id => before.males[id].identity)
    for id, male in world.males {
      if before.males[id].identity.last_year > before.date.year() {
        expect male.identity == before.males[id].identity
        continue
      }

      father = chosen.first_where(identity => identity.name == male.identity.father)
      expect father is not none and male.identity.last_year > world.date.year()
      if father?.last_year == before.date.year() { orphans += 1 }
    }
  }

  expect orphans > 0
}

test "the first prairie has no second Pike, and its favorites win what they always did" {
  var world = World(1)
  for year in 2..=12 {
    run_to(edit world, last_tick_of(year - 1))
    before = world.identities()
    world.step()
    yearlings = world.identities().filter(male => not before.has(male)).map(male => male.name)
    expect not yearlings.has("Pike")
    if year == 8 {
      expect not yearlings.is_empty() and not yearlings.has("Wilbur")
    }
  }

  run_to(edit world, start_of(:winter, year: 12))
  expect world.annals.springs.map(spring => spring.favorite?.matings)
    == [20, 35, 32, 26, 36, 30, 25, 25, 21, 25, 21, 25]
}

fn has_decoy_tradition(world: World) -> Bool {
  world.annals.grounds.any(
    ground => ground.founder.had_decoys and ground.is_tradition() and ground.poor_years_running == 0
  )
}

test "a fashion that decoys began often outlives both them and its founder" {
  set_time_limit(2m)
  var lasting = 0
  for seed in 0..8 {
    var world = World(seed)
    _ = back_ordinary_male(edit world)
    run_to(edit world, start_of(:winter, year: 2))
    world.decoys.gather()
    run_to(edit world, start_of(:winter, year: 8))
    if has_decoy_tradition(world) { lasting += 1 }
  }

  expect lasting >= 3
}

test "the fighting stops with the spring, and every male spends the autumn feeding" {
  var world = World(each(1, 2, 3))
  _ = back_ordinary_male(edit world)
  for _ in 0..calendar.year_ticks * 4 {
    world.step()
    if world.date.is_start_of(:autumn) {
      expect world.males.all(male => male.stamina.activity is :leaving | :feeding)
    }
  }
}

test "the rules hold however the viewer meddles, with claps or without" (
  seed: u16,
  turns: [[Act; 2]; 12],
) {
  set_time_limit(5m)
  may_clap = each(false, true)
  var world = World(seed)
  for turn in turns {
    mates = world.season.hens.map(hen => hen.mate)
    for act in turn {
      if may_clap or act != :clap { act_on(edit world, act) }
    }

    for _ in 0..5 * calendar.ticks_per_second {
      (males, season) = (copy world.males, copy world.season)
      world.step()
      for id, male in world.males { expect_honest_energy(males[id], male) }
      expect_made_in_person(world, season)
    }

    for id, hen in world.season.hens { expect mates[id] is none or hen.mate == mates[id] }
  }

  spring = world.annals.springs[0]
  expect spring.matings() == world.season.hens.count(hen => hen.mate is not none)
  expect (spring.favorite?.matings else 0) == world.season.matings.max()
  expect may_clap or 30 <= world.season.matings.sum() <= 40
}

// How many hens kept this dancer company through a tick. One who is coming back to him counts only
// once she has stopped, since she may cross his ring on the way.
fn hens_attending(id: MaleId, before: World, after: World) -> Int {
  List.filled_by(hen_count, k => k).count(k => {
    (plan, at) = (before.hens[k].plan, before.hens[k].body.at)
    has_settled = match plan {
      :watching(host, _) | :preening(host) => host == id
      :accepting(host) => host == id and after.hens[k].body.at == at
      else => false
    }

    has_settled and prairie.distance(at, before.males[id].ring()) < 2
  })
}

test "each visit records the stamps, hens and decoys that an onlooker would have counted" {
  var world = World(each(1, 2)), stamps_seen = List.filled(hen_count, 0)
  var cut_short = 0, with_both = 0
  run_to(edit world, last_tick_of(1))
  backed = back_ordinary_male(edit world)
  decoys_ring = world.males[backed].ring()
  world.step()
  while world.date.phase() == :spring {
    before = copy world
    world.step()
    for id, hen in before.hens {
      :watching(male, _) = hen.plan else continue
      (dancer, ring) = (world.males[male], world.males[male].ring())
      stamps_seen[id] += dancer.stamina.stamps - before.males[male].stamina.stamps
      if world.hens[id].plan != :waiting { continue }

      visit = Visit {
        male,
        stamps: u16(replace(edit stamps_seen[id], 0)),
        hens: u16(hens_attending(male, before, world) - 1),
        decoys: if ring == decoys_ring { 3 } else { 0 },
      }

      expect world.season.hens[id].visits == before.season.hens[id].visits + [visit]
      expect if dancer.is_dancing() {
        visit.stamps == dancer.identity.vigor
      } else {
        visit.stamps <= dancer.identity.vigor
      }

      if visit.stamps < dancer.identity.vigor { cut_short += 1 }
      if visit.hens > 0 and visit.decoys > 0 { with_both += 1 }
    }
  }

  expect cut_short > 0 and with_both > 0
}

test "every hen who chose leads chicks, from the summer until the winter" {
  var world = World(1), mothers = Set<Int>()
  while world.date.year() == 1 {
    for id, hen in world.hens {
      if hen.plan != :leading_chicks { continue }
      expect world.date.phase() != :spring and world.season.hens[id].mate is not none
      mothers.add(id)
    }

    if world.date.is_start_of(:autumn) { expect mothers.size == world.season.matings.sum() }
    if world.date.second() > 80 { expect world.hens.all(hen => hen.plan == :nesting) }
    world.step()
  }
}

test "about a third of the hens give way to young ones each year" {
  var world = World(1), young = 0
  for year in 1..=3 {
    run_to(edit world, last_tick_of(year))
    homes = world.hens.map(hen => hen.home)
    world.step()
    young += world.hens.count(hen => not homes.has(hen.home))
  }

  expect 25 <= young <= 60
}

test "a bird keeps its first year until a youngster takes its place" {
  var world = World(1)
  birds =
    List.filled_by(male_count, id => Bird.male(id)) + List.filled_by(hen_count, id => Bird.hen(id))
  expect birds.all(bird => world.first_year(bird) == 1)
  for year in 2..=5 {
    run_to(edit world, last_tick_of(year - 1))
    before = copy world
    world.step()
    for bird in birds {
      survived = world.individual(bird) == before.individual(bird)
      expect world.first_year(bird) == if survived { before.first_year(bird) } else { year }
    }
  }
}

test "the annals count the hens who chose, and credit decoys only in the spring that had them" {
  var world = World(each(1, 2))
  for year in 1..=3 {
    if year == 2 { world.decoys.surround(world.annals.grounds[0].center) }
    if year == 3 { world.decoys.gather() }
    run_to(edit world, start_of(:winter, year: year))
    won = List.filled_by(male_count, id => world.season.hens.count(hen => hen.mate == id))
    star = won.find(won.max() else 0) else panic("there are always males")
    (name, vigor) = (world.males[star].identity.name, world.males[star].identity.vigor)
    expect world.annals.springs.size == year
    expect world.annals.springs[year - 1].favorite
      == annals.Favorite { year, name, vigor, matings: won[star], had_decoys: year == 2 }
  }
}

test "each ring's tally is the hens whom an onlooker saw choosing there that spring" {
  var world = World(each(1, 2))
  for year in 1..=3 {
    if year == 2 { act_on(edit world, :back(world.underdog())) }
    var seen = List.filled(prairie.sites.size, 0)
    while world.date.year() < year or world.date.phase() != :winter {
      before = copy world.season
      world.step()
      for id, hen in world.season.hens {
        if before.hens[id].mate is none and hen.mate is some(mate) {
          seen[world.males[mate].site] += 1
        }
      }
    }

    spring = world.annals.springs[year - 1]
    expect spring.matings() == world.season.hens.count(hen => hen.mate is not none)
    expect spring.tallies.size == seen.count(hens => hens > 0)
    for tally in spring.tallies {
      expect prairie.sites.find(tally.ring).map(site => seen[site]) == tally.matings
    }
  }
}

test "decoys get credit for swaying a hen, though they're gathered before she gets back to him" {
  var world = World(1)
  underdog = world.underdog()
  act_on(edit world, :back(underdog))
  run_until(edit world, now => now.hens.any(hen => hen.plan == :accepting(underdog)))
  world.decoys.gather()
  run_to(edit world, start_of(:winter))
  favorite = world.annals.springs[0].favorite else panic("no hen chose")
  expect favorite.name == world.males[underdog].identity.name
  expect favorite.had_decoys and world.annals.grounds[0].founder.had_decoys
}

test "decoys on empty grass lure a male to them" {
  var world = World(1)
  emptiest = prairie.sites.min_by(site => males_near(world, site)) else panic("there are no sites")
  expect not world.males.any(male => male.ring() == emptiest)
  world.decoys.surround(emptiest)
  run_for(edit world, 10)
  expect world.males.any(male => male.ring() == emptiest)
}

test "a mating adds to the reputation of the male who was chosen, and to no other's" {
  var world = World(1)
  before = world.males.map(male => male.fame)
  world.mate(0, 3)
  for id, male in world.males { expect (male.fame > before[id]) == (id == 3) }
}

test "the underdog is a little-known male who has no decoys yet" {
  var world = World(1)
  run_to(edit world, at_second(45))
  feeblest = world.underdog()
  for _ in 0..6 { world.males[feeblest].be_chosen() }
  unknown = world.underdog()
  expect unknown != feeblest and world.males[unknown].fame < 1
  act_on(edit world, :back(unknown))
  expect world.underdog() != unknown
}

test "an underdog who is backed after the spring lives to dance for his decoys" {
  var world = World(1)
  run_to(edit world, start_of(:winter, year: 6))
  id = world.underdog()
  underdog = copy world.males[id].identity
  run_to(edit world, start_of(:winter, year: 7))
  expect world.males[id].identity == underdog
}

test "an underdog who is backed in year 6, or in the summer before it, dances in years 6 and 7" {
  (year, second) = each((6, 10), (5, calendar.Phase.summer.starts_at + 3))
  var world = World(1)
  run_to(edit world, at_second(second, year: year))
  id = world.underdog()
  underdog = copy world.males[id].identity
  act_on(edit world, :back(id))
  for spring in [6, 7] {
    run_to(edit world, at_second(10, year: spring))
    stamps = world.males[id].stamina.stamps
    run_to(edit world, at_second(60, year: spring))
    expect world.males[id].identity == underdog and world.males[id].stamina.stamps > stamps
  }
}

data Prospect { last_year: Int, times_chosen: Int }
  where 1 <= last_year <= 3 and 0 <= times_chosen <= 8

test "the underdog is the least promising with two springs left, or else with one" (
  prospects: [Prospect; 24],
  backed: MaleId,
) {
  (second, first_spring) = each((12, 1), (65, 2))
  latest_year = each(1, 2, 3)
  var world = World(1)
  run_to(edit world, at_second(second))
  act_on(edit world, :back(backed))
  for id, edit male in world.males {
    identity = Identity { ..male.identity, last_year: min(prospects[id].last_year, latest_year) }
    male = Male(identity, male.site, edit world.dice)
    for _ in 0..prospects[id].times_chosen { male.be_chosen() }
  }

  free = List
    .filled_by(male_count, id => id)
    .filter(id => id != backed and not world.is_dueling(id))
    .sorted_by(id => (prospects[id].times_chosen * 3 / 10, world.males[id].identity.vigor))
  with_two = free.first_where(id => world.males[id].identity.last_year > first_spring)
  with_one = free.first_where(id => world.males[id].identity.last_year == first_spring)
  if (with_two else with_one) is some(id) { expect world.underdog() == id }
}

test "hens who hardly copy aren't taken in by a feeble male's decoys" {
  var world = World(each(0..4))
  world.copying = 5
  underdog = world.underdog()
  act_on(edit world, :back(underdog))
  run_to(edit world, start_of(:winter))
  expect world.season.matings[underdog] <= 1
}

test "a hen counts the decoys and the other hens at a ring, but not herself" {
  var world = World(1)
  backed = back_ordinary_male(edit world)
  run_to(edit world, start_of(:winter))
  visits = world.season.hens.flat_map(hen => hen.visits)
  expect visits.any(visit => visit.hens == 0) and visits.any(visit => visit.hens >= 4)
  expect visits.any(visit => visit.decoys == 3)
  expect visits.all(visit => visit.male == backed or visit.decoys == 0)
}
