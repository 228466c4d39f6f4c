// Everything that lives on the prairie, moved on one tick at a time. Nothing here draws.
// Read World.step first. Its parts follow in the order that it calls them, and after those come the
// clap and what can be asked of a world. The terms that the claims use are in laws.stet.
import math { tau }
import shading { Vec2 }
import ../rules/opinion { Copying, MaleId, male_count }
import ../rules/season { HenId, Season, hen_count, keeps_choices }
import ./ambition
import ./annals { Annals, Mating }
import ./calendar { Date }
import ./decoys { Decoys }
import ./dice { Dice }
import ./duel { Duel }
import ./hen { Hen }
import ./laws {
  accounts_for_energy, accounts_for_wear, gives_way, goes_by_favorite, has_new_name, has_own_rings,
  has_two_springs, have_same_stores, heeds_clap, hides_no_decoys, invents_no_decoys,
  is_courting_over, is_past_his_years, is_worn_by_dancers, is_worth_backing, keeps_lineage,
  maps_every_choice, nobody_courts_after_spring, notes_each_choice, recalls_decoys,
  records_what_she_saw, replaces_just_the_old, stays_with_decoys, stops_courting_for_good,
  writes_up_spring_as_it_ends,
}
import ./lek { Company, Lek }
import ./lineage { Identity }
import ./male { Male }
import ./prairie
import ./rings { Rings }

const opening_second: F32 = 9

pub type Bird = male(MaleId) | hen(HenId)

// A bird's id passes to a youngster when it dies. His name and her nest don't.
pub type Individual = named(Text) | nesting_at(Vec2)

pub type World {
  pub readonly date: Date = Date {},
  pub readonly males: List<Male>,
  pub readonly hens: List<Hen>,
  pub readonly season: Season = Season(),
  pub readonly rings: Rings = Rings(),
  pub readonly duels: List<Duel> = [],
  pub readonly annals: Annals = Annals(),
  pub decoys: Decoys = Decoys(),
  pub copying: Copying = 50,
  dice: Dice,
}
  claim @males.size == male_count and @hens.size == hen_count
  // No two males share a ring.
  claim has_own_rings(@males)
  // No hen goes back to a male whom she may not choose, or leads chicks without having chosen.
  claim every id, hen in @hens { hen.plan.suits(@season.hens[id]) }

pub fn World.new(seed: Int) -> World {
  claim result.decoys.all.is_empty() and not recalls_decoys(result)
  claim maps_every_choice(result)

  var dice = Dice(seed), males = List<Male>()
  var free_sites = List.filled_by(prairie.sites.size, site => site)
  for _ in 0..male_count {
    invariant every i, site in free_sites {
      every male in males { male.site != site }
        and every j, other in free_sites { i == j or site != other }
    }

    site = free_sites.swap_remove(dice.below(free_sites.size))
    identity = lineage.hatch(1, [], males.map(male => male.identity.name), edit dice)
    males.push(Male(identity, site, edit dice))
  }

  hens = List.filled_by(hen_count, _ => young_hen(1, edit dice))

  // The first morning is already under way, so that the first picture has dancers in it.
  var world = World { males, hens, dice }
  while world.date.second() < opening_second { world.step() }
  world
}

fn young_hen(first_year: Int, edit dice: Dice) -> Hen {
  home = prairie.margin(dice.between(0, tau))
  Hen(home, home, edit dice, first_year: first_year)
}

// One tick. Any new year begins, or any spring that's over is written up. Then the males dance or
// feed, and compete for places, and last the hens move.
pub fn World.step(edit self) {
  // A hen goes by what she has seen, and only a new spring frees her to choose again.
  claim every id in 0..hen_count { records_what_she_saw(old self, self, old @company(), id) }
  claim every id in 0..hen_count { goes_by_favorite(old self, self, id) }
  claim @date.is_start_of(:spring) or keeps_choices(old @season, @season)

  // The annals gain a spring just as it ends, and its map adds up to the hens who chose.
  claim writes_up_spring_as_it_ends(old self, self)
  claim if maps_every_choice(old self) { maps_every_choice(self) }

  // Decoys get no credit unless some have been put out, and a male's never pass to a rival.
  claim invents_no_decoys(old self, self)
  claim stays_with_decoys(old self, self)

  // Males pay for their stamps and wear their rings, until they give way to yearlings.
  claim accounts_for_energy(old self, self)
  claim accounts_for_wear(old self, self)
  claim keeps_lineage(old self, self)
  claim every id in 0..male_count {
    if gives_way(old self, self, id) { has_new_name(old self, self, id) }
  }

  @date.ticks += 1
  if @date.is_start_of(:spring) { @begin_year() }
  if @date.is_start_of(:summer) { @annals.close_spring(@date.year(), @season, @identities()) }

  company = @company()

  // These two keep the proof of stays_with_decoys quick.
  prove every id, male in old @males { @males[id].site == male.site }
  prove every id, male in old @males {
    if (old @decoys).all.any(decoy => decoy.ring == male.ring()) { company[id].decoys > 0 }
  }

  @move_males(company)
  @compete_for_places(company)
  @move_hens(company)
}

fn World.begin_year(edit self) {
  claim every hen in @season.hens { hen.visits.is_empty() and hen.mate is none }
  claim every hen in @hens { hen.plan == :waiting }
  claim replaces_just_the_old(old self, self)
  claim @rings.wear == (old @rings).wear.map(wear => wear * 3 / 4)

  @replace_old_males()

  // A young hen has no habits, so it's mostly through them that a new fashion can catch on.
  for id, edit hen in @hens {
    invariant every earlier in 0..id { @hens[earlier].plan == :waiting }

    hen = if @dice.chance(0.35) {
      young_hen(@date.year(), edit @dice)
    } else {
      hen.next_spring(edit @dice)
    }
  }

  @rings.regrow()
  @season = Season()
}

fn World.replace_old_males(edit self) {
  claim replaces_just_the_old(old self, self)
  claim every id in 0..male_count {
    if is_past_his_years(old self, self, id) { has_new_name(old self, self, id) }
  }

  // A father is listed once for each mating. He may die this winter too, and leave his id to a
  // yearling, so they're all listed before anyone is replaced.
  fathers = @season.hens.filter_map(hen => hen.mate).map(id => @males[id].identity)

  // The names of those who die this winter stay taken.
  var taken =
    @males.map(male => male.identity.name) + @annals.grounds.map(ground => ground.founder.name)
  for id in 0..male_count {
    invariant every male in old @males { taken.has(male.identity.name) }
    invariant every male in @males { taken.has(male.identity.name) }
    invariant every earlier in 0..id {
      if is_past_his_years(old self, self, earlier) { has_new_name(old self, self, earlier) }
    }

    if @males[id].identity.last_year >= @date.year() { continue }
    identity = lineage.hatch(@date.year(), fathers, taken, edit @dice)
    taken.push(identity.name)
    @males[id] = Male(identity, @males[id].site, edit @dice)
  }
}

fn World.move_males(edit self, company: [Company]) {
  claim is_worn_by_dancers((old @rings).wear, @rings.wear, old @males)
  claim every id, male in @males { male.stamina.follows((old @males)[id].stamina) }
  claim every id, male in old @males { @males[id].site == male.site }

  is_spring = @date.phase() == :spring
  for id, edit male in @males {
    if @duels.any(duel => duel.involves(id)) { continue }

    // The hens who shuffle around him wear the ring down too.
    has_stamped = male.step(is_spring, company[id].size(), edit @dice)
    if has_stamped { @rings.tread(male.site, u8(1 + company[id].hens)) }
  }
}

// Between bouts, a male who has nobody to dance for may look around for a better place. One who has
// company stays put, so no ring moves while a hen is watching it.
fn World.compete_for_places(edit self, company: [Company]) {
  proved require company.size == male_count
  claim have_same_stores(old @males, @males)
  claim every id, male in @males {
    company[id].decoys == 0 or male.site == (old @males)[id].site
  }

  for id in 0..male_count {
    is_idle = @males[id].is_between_bouts() and company[id].size() == 0
    if is_idle and @date.phase() == :spring and @dice.chance(0.2) {
      @seek_better_place(id, company)
    }
  }

  // A fight is called off if the viewer gives decoys to either of them.
  @duels.retain(duel => company[duel.challenger].decoys == 0 and company[duel.holder].decoys == 0)
  for edit duel in @duels { duel.step(edit @males) }
  @duels.retain(duel => not duel.is_over())
}

fn World.seek_better_place(edit self, id: MaleId, company: [Company]) {
  claim have_same_stores(old @males, @males)

  site =
    ambition.coveted_site(id, Lek { males: @males, company, rings: @rings }, @decoys) else return
  holder = @males.find_where(male => male.site == site)
  if @is_dueling(id) or @is_dueling(holder else id) { return }
  if holder is some(rival) {
    @duels.push(Duel { challenger: id, holder: rival })
  } else {
    @males[id].move_to(site)
  }
}

fn World.move_hens(edit self, company: [Company]) {
  proved require every around in company { around.decoys == 0 or not @decoys.all.is_empty() }
  proved require company.size == male_count
  claim keeps_choices(old @season, @season)
  claim notes_each_choice(old self, self)
  claim nobody_courts_after_spring(old self, self)
  claim invents_no_decoys(old self, self)
  claim have_same_stores(old @males, @males)
  claim every id in 0..hen_count { goes_by_favorite(old self, self, id) }
  claim every id in 0..hen_count { records_what_she_saw(old self, self, company, id) }

  for id in 0..hen_count {
    // Without this, nobody_courts_after_spring takes a long search to prove.
    invariant if @date.is_start_of(:summer) or is_courting_over(old self) {
      identical(@season, old @season)
        and every earlier in 0..id { @hens[earlier].plan.is_after_courting() }
    }

    @move_hen(id, company)
  }
}

fn World.move_hen(edit self, id: HenId, company: [Company]) {
  proved require every around in company { around.decoys == 0 or not @decoys.all.is_empty() }
  claim records_what_she_saw(old self, self, company, id)
  claim goes_by_favorite(old self, self, id)
  claim hides_no_decoys(old self, self, id)
  claim notes_each_choice(old self, self)
  claim stops_courting_for_good(old self, self, id)
  claim invents_no_decoys(old self, self)
  claim every other in 0..hen_count {
    other == id
      or (identical(@hens[other], (old @hens)[other])
        and identical(@season.hens[other], (old @season).hens[other]))
  }

  lek = Lek { males: @males, company, rings: @rings }
  match @hens[id].step(@date, lek, @season.hens[id], @copying, edit @dice) {
    some(:visited(visit)) => @season.visit(id, visit)
    some(:chose(male)) => {
      // No hen ever asks for a choice that the record would refuse.
      prove @season.hens[id].may_choose(male)
      if not @season.choose(id, male) { panic("a hen broke the rules of choosing") }
      @mate(id, male)
    }
    none => {}
  }
}

// Decoys helped him if she counted any on her visit, or if any are at his ring now.
fn World.mate(edit self, hen: HenId, male: MaleId) {
  spec his_ring = old @males[male].ring()
  spec had_decoys = (old @decoys).all.any(decoy => decoy.ring == his_ring)
    or (old @season).hens[hen].visits.any(visit => visit.male == male and visit.decoys > 0)
  spec mating = Mating { male, ring: his_ring, had_decoys }
  claim identical(@annals.this_spring, old @annals.this_spring + [mating])

  @males[male].be_chosen()
  ring = @males[male].ring()
  saw_decoys = @season.hens[hen].visits.any(visit => visit.male == male and visit.decoys > 0)
  @annals.note(Mating { male, ring, had_decoys: saw_decoys or @decoys.watching(ring) > 0 })
}

pub fn World.can_clap(self) -> Bool { @date.phase() == :spring }

pub fn World.clap(edit self) {
  claim if @date.phase() == :spring {
    every id in 0..hen_count { heeds_clap(old self, self, id) }
  } else {
    identical(self, old self)
  }

  // It touches no male, ring or decoy, takes no time, and leaves the dice alone.
  claim identical(self, World { ..old self, hens: @hens, season: @season })

  // It neither makes nor undoes a choice, and a hen who has chosen keeps her reasons.
  claim @season.matings == (old @season).matings
  claim every id, before in (old @season).hens {
    if before.mate is none { @season.hens[id].mate is none } else { @season.hens[id] == before }
  }

  claim invents_no_decoys(old self, self)
  claim if maps_every_choice(old self) { maps_every_choice(self) }

  if not @can_clap() { return }
  for id in 0..hen_count {
    if @hens[id].is_in_long_grass() { continue }
    @hens[id].take_fright(@season.hens[id].mate is not none)
    @season.forget(id)
  }
}

// Who is standing at each male's ring.
pub fn World.company(self) -> List<Company> {
  claim result.size == male_count
  claim every id, company in result {
    company.decoys == @decoys.all.count(decoy => decoy.ring == @males[id].ring())
      and company.hens == @hens.count(hen => hen.host(@males) == id)
  }

  var company = @males.map(male => Company { decoys: u16(@decoys.watching(male.ring())) })
  for hen in @hens {
    if hen.host(@males) is some(id) { company[id].hens += 1 }
  }

  company
}

// The male who has least going for him, of those at a ring that's safe and has no decoys. He has
// two springs left if any of them has, and failing that, one.
pub fn World.underdog(self) -> MaleId {
  claim if any id in 0..male_count { is_worth_backing(self, id) } { is_worth_backing(self, result) }
  claim if any id in 0..male_count { is_worth_backing(self, id) and has_two_springs(self, id) } {
    has_two_springs(self, result)
  }

  // A fashion takes two springs, so his outlook matters most. Fame comes before vigor, since even a
  // feeble male is no underdog once he's known. It's rounded down, so that the little known all tie
  // and vigor decides among them.
  least = List.filled_by(male_count, id => id).min_by(id => {
    male = @males[id]
    (Int(@outlook(id)), male.fame.to_int_clamped(0, 99), male.identity.vigor)
  })

  least else panic("there are always males")
}

// How well a male would do as the underdog, with the best first.
type Outlook = two_springs | one_spring | ruled_out

fn World.outlook(self, id: MaleId) -> Outlook {
  male = @males[id]
  first_spring = if @date.phase() == :spring { @date.year() } else { @date.year() + 1 }
  is_spoken_for = @is_dueling(id) or @decoys.watching(male.ring()) > 0
  has_danced_his_last = @date.phase() != :spring and male.identity.last_year <= @date.year()
  if is_spoken_for or has_danced_his_last { return :ruled_out }
  if male.identity.last_year > first_spring { :two_springs } else { :one_spring }
}

pub fn World.individual(self, bird: Bird) -> Individual {
  match bird {
    :male(id) => :named(@males[id].identity.name)
    :hen(id) => :nesting_at(@hens[id].home)
  }
}

pub fn World.first_year(self, bird: Bird) -> Int {
  match bird {
    :male(id) => @males[id].identity.first_year
    :hen(id) => @hens[id].first_year
  }
}

pub fn World.identities(self) -> List<Identity> { @males.map(male => male.identity) }
fn World.is_dueling(self, id: MaleId) -> Bool { @duels.any(duel => duel.involves(id)) }
