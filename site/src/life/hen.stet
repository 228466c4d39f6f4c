// A hen's morning: she watches one bout from each of several males, goes back to her favorite, and
// then preens beside him for a while, where other hens can see whom she chose. A fright sends
// her home, and if she hasn't chosen yet, she starts over.
import math { tau }
import shading { Vec2, direction, saturate }
import ../rules/opinion { Copying, MaleId, Visit }
import ../rules/season { Courtship, fewest_visits }
import ./body { Body }
import ./calendar { Date, tick_seconds, ticks_per_second }
import ./dice { Dice }
import ./lek { Lek }
import ./male { bout_ticks }
import ./prairie

pub const watching_distance: F32 = 1.75
const preening_ticks = 8 * ticks_per_second
const recovering_ticks = 2 * ticks_per_second

// After this second of the year, she makes do with the fewest visits that she can.
const hurry_at: F32 = 48

pub type Plan =
  | waiting
  | approaching(male: MaleId)
  | watching(male: MaleId, stamps_before: Int)
  | accepting(male: MaleId)
  | preening(male: MaleId)
  | fleeing(will_start_over: Bool)
  | going_home
  | nesting
  | leading_chicks

// Whether a hen with this record could be following this plan.
pub spec fn Plan.suits(self, courtship: Courtship) -> Bool {
  match self {
    :waiting | :approaching(_) | :watching(_, _) => courtship.mate is none
    :fleeing(true) => courtship.mate is none and courtship.visits.is_empty()
    :accepting(id) => courtship.may_choose(id)
    :preening(id) => courtship.mate == id
    :leading_chicks => courtship.mate is not none
    :fleeing(false) | :going_home | :nesting => true
  }
}

pub spec fn Plan.is_after_courting(self) -> Bool {
  self is :fleeing(false) | :going_home | :nesting | :leading_chicks
}

// What she asks the season to record.
pub type Deed = visited(Visit) | chose(MaleId)

pub type Hen {
  pub readonly body: Body,
  pub readonly plan: Plan = :waiting,
  pub readonly ticks_on_plan: Int = 0,
  // This is 0 while she's hidden in the grass, and 1 once she's standing.
  pub readonly presence: F32 = 0,
  pub readonly home: Vec2,
  pub readonly first_year: Int,
  // Where she starts to look for males.
  haunt: Vec2,
  // Her haunt before any of this spring's visits had moved it.
  haunt_at_dawn: Vec2,
  sets_out_at: F32,
  visits_wanted: Int,
  strolling_speed: F32,
  // Where she stands to watch, from the middle of a ring.
  seat: Vec2,
}
  claim @visits_wanted >= fewest_visits
  // A hen who's going to start over isn't drawn to any male whom she has watched this spring.
  claim if @plan == :fleeing(true) { identical(@haunt, @haunt_at_dawn) }
  claim every method { identical(@haunt_at_dawn, old @haunt_at_dawn) }

pub fn Hen.new(home: Vec2, haunt: Vec2, edit dice: Dice, first_year: Int = 1) -> Hen {
  claim identical(result.haunt_at_dawn, result.haunt)

  Hen {
    body: Body { at: home },
    home,
    first_year,
    haunt,
    haunt_at_dawn: haunt,
    sets_out_at: dice.between(2, 36),
    visits_wanted: fewest_visits + dice.below(3),
    strolling_speed: dice.between(0.5, 1.2),
    seat: direction(dice.between(0, tau)) * watching_distance,
  }
}

// The male at whose ring she's standing.
pub fn Hen.host(self, males: [male.Male]) -> MaleId? {
  match @plan {
    :watching(id, _) | :accepting(id) | :preening(id) if @body.at == males[id].ring() + @seat => id
    else => none
  }
}

// A hen also waits out on the lek, between visits or when she can find no dancer.
pub fn Hen.is_in_long_grass(self) -> Bool {
  @plan == :nesting or (@plan == :waiting and @body.at == @home)
}

pub fn Hen.take_fright(edit self, has_chosen: Bool) {
  if @plan is :fleeing(_) { return }
  if not has_chosen { @haunt = @haunt_at_dawn }
  @begin(:fleeing(not has_chosen))
}

pub fn Hen.step(
  edit self,
  date: Date,
  lek: Lek,
  courtship: Courtship,
  copying: Copying,
  edit dice: Dice,
) -> Deed? {
  claim if result is some(:visited(visit)) { is_true_account(visit, old @plan, lek) }

  // She counts his stamps from the moment that she starts to watch.
  claim if @plan is :watching(id, stamps_before) and @plan != old @plan {
    old @plan == :approaching(id) and stamps_before == lek.males[id].stamina.stamps
  }

  // She sets off back to her favorite, and then keeps to him even if `copying` changes.
  claim if @plan is :accepting(id) and @plan != old @plan {
    opinion.favorite(courtship.visits, copying) == id
  }

  claim if result is some(:chose(id)) { old @plan == :accepting(id) and @plan == :preening(id) }

  // She stops courting when the summer starts, so what the annals say then is final.
  claim if date.is_start_of(:summer) or (old @plan).is_after_courting() {
    result is none and @plan.is_after_courting()
  }

  @ticks_on_plan += 1
  @presence =
    saturate(@presence + (if @plan is :waiting | :nesting { -3 } else { 3 }) * tick_seconds)
  if date.is_start_of(:summer) and @plan != :nesting {
    @begin(if @plan is :fleeing(_) { :fleeing(false) } else { :going_home })
  }

  match @plan {
    :waiting if date.second() < @sets_out_at => {}
    :approaching(id) if lek.males[id].is_dancing() => {
      if @go_to(id, lek) { @begin(:watching(id, lek.males[id].stamina.stamps)) }
    }
    :waiting | :approaching(_) => @begin(@next_plan(date, lek, courtship, copying, edit dice))
    :watching(id, stamps_before) => return @watch(id, stamps_before, lek)
    :accepting(id) => return @accept(id, lek)
    :preening(id) if @ticks_on_plan < preening_ticks => @body.face(lek.males[id].ring())
    :preening(_) => @begin(:going_home)
    :fleeing(true) => if @body.travel(@home) {
      @sets_out_at = Date { ticks: date.ticks + recovering_ticks }.second()
      @begin(:waiting)
    }
    :fleeing(false) | :going_home => if @body.travel(@home) { @begin(:nesting) }
    :nesting => if courtship.mate is not none and date.phase() == :summer {
      @begin(:leading_chicks)
    }
    :leading_chicks if date.phase() == :winter => @begin(:nesting)
    :leading_chicks => @body.walk(@haunt + @seat * 3, @strolling_speed)
  }

  none
}

fn Hen.begin(edit self, plan: Plan) {
  proved require plan != :fleeing(true) or identical(@haunt, @haunt_at_dawn)

  (@plan, @ticks_on_plan) = (plan, 0)
}

fn Hen.go_to(edit self, id: MaleId, lek: Lek) -> Bool { @body.travel(lek.males[id].ring() + @seat) }

fn Hen.next_plan(
  self,
  date: Date,
  lek: Lek,
  courtship: Courtship,
  copying: Copying,
  edit dice: Dice,
) -> Plan {
  enough = if date.second() < hurry_at { @visits_wanted } else { fewest_visits }
  if courtship.visits.size >= enough and opinion.favorite(courtship.visits, copying) is some(id) {
    return :accepting(id)
  }

  pulls = List.filled_by(opinion.male_count, id => if courtship.has_visited(id) {
    F32(0)
  } else {
    @pull_of(id, lek, copying)
  })

  if dice.weighted(pulls) is some(id) { :approaching(id) } else { :waiting }
}

// She's drawn to a dancer who's near, who has company, or whose ring is well trodden, and above all
// to the ring where she mated last year. Only a crowd catches her eye from far off.
fn Hen.pull_of(self, id: MaleId, lek: Lek, copying: Copying) -> F32 {
  dancer = lek.males[id]
  if not dancer.is_dancing() { return 0 }

  crowd = F32(min(lek.company[id].size(), 4)).powi(2) * F32(copying) / 40
  custom = lek.rings.depth(dancer.site).powi(2) * 12
  habit: F32 = if dancer.ring() == @haunt { 100 } else { 0 }
  (1 + crowd + custom + habit) * prairie.closeness(@haunt, dancer.ring(), 7) + crowd * 0.3
}

// Whether a visit holds what she saw: the stamps that he made while she watched, each decoy at his
// ring, and each hen there but herself.
pub spec fn is_true_account(visit: Visit, plan: Plan, lek: Lek) -> Bool {
  plan is :watching(id, stamps_before)
    and visit.male == id
    and visit.stamps == lek.males[id].stamina.stamps - stamps_before
    and visit.decoys == lek.company[id].decoys
    and visit.hens + 1 == lek.company[id].hens
}

// If he flies off to feed in the middle of a bout, she judges him by the part that she saw.
fn Hen.watch(edit self, id: MaleId, stamps_before: Int, lek: Lek) -> Deed? {
  (dancer, company) = (lek.males[id], lek.company[id])
  @body.face(dancer.ring())
  if dancer.is_dancing() and @ticks_on_plan < bout_ticks { return none }

  @begin(:waiting)
  @haunt = dancer.ring()
  stamps = u16(dancer.stamina.stamps - stamps_before)
  other_hens = company.hens - 1
  :visited(Visit { male: id, stamps, hens: other_hens, decoys: company.decoys })
}

// If he's away, she waits at his ring.
fn Hen.accept(edit self, id: MaleId, lek: Lek) -> Deed? {
  if not @go_to(id, lek) or not lek.males[id].is_dancing() { return none }
  @begin(:preening(id))
  @haunt = lek.males[id].ring()
  :chose(id)
}

// She starts next spring's search where this one ended.
pub fn Hen.next_spring(self, edit dice: Dice) -> Hen {
  Hen(@home, @haunt, edit dice, first_year: @first_year)
}
