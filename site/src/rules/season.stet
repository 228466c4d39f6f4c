// One season's record of whom each hen has visited and chosen. The page's counts of matings all
// come from here, those of past years by way of the annals.
import ./opinion { MaleId, Visit, male_count }

pub const hen_count = 40
pub const fewest_visits = 3

pub type HenId = Int where 0 <= it < hen_count

pub type Courtship { pub readonly visits: List<Visit> = [], pub readonly mate: MaleId? = none }
  // Her mate is one of several different males whom she has visited.
  claim if @mate is some(mate) { @visits.any(visit => visit.male == mate) }
  claim if @mate is not none { @visits.size >= fewest_visits }
  claim every later in 0..@visits.size {
    every earlier in 0..later { @visits[earlier].male != @visits[later].male }
  }

pub fn Courtship.has_visited(self, male: MaleId) -> Bool {
  @visits.any(visit => visit.male == male)
}

pub spec fn Courtship.may_choose(self, male: MaleId) -> Bool {
  @mate is none and @has_visited(male) and @visits.size >= fewest_visits
}

pub type Season { pub readonly hens: List<Courtship>, pub readonly matings: List<Int> }
  where hens.size == hen_count and matings.size == male_count
  // A male's matings are exactly the living hens who chose him, so no decoy is among them.
  claim every male in 0..male_count { @matings[male] == @hens.count(hen => hen.mate == male) }
  claim @matings.sum() == @hens.count(hen => hen.mate is not none)

pub fn Season.new() -> Season {
  claim every hen in result.hens { hen.visits.is_empty() and hen.mate is none }

  Season { hens: List.filled(hen_count, Courtship {}), matings: List.filled(male_count, 0) }
}

// A hen keeps her first impression of each male.
pub fn Season.visit(edit self, hen: HenId, visit: Visit) {
  spec before = old @hens[hen]

  claim if not before.has_visited(visit.male) { @hens[hen].visits == before.visits + [visit] }
  claim if before.has_visited(visit.male) { identical(self, old self) }
  claim every other in 0..hen_count { other == hen or @hens[other] == (old @hens)[other] }

  // However many decoys she saw, nobody has mated.
  claim @matings == old @matings and @hens[hen].mate == before.mate

  if not @hens[hen].has_visited(visit.male) { @hens[hen].visits.push(visit) }
}

// A hen who has chosen forgets nothing, since her mate has to be among the males whom she visited.
pub fn Season.forget(edit self, hen: HenId) {
  spec before = old @hens[hen]

  claim if before.mate is none { @hens[hen].visits.is_empty() } else { identical(self, old self) }
  claim every other in 0..hen_count { other == hen or @hens[other] == (old @hens)[other] }
  claim @matings == old @matings and @hens[hen].mate == before.mate

  if @hens[hen].mate is none { @hens[hen].visits.clear() }
}

// Returns whether the choice was allowed.
pub fn Season.choose(edit self, hen: HenId, male: MaleId) -> Bool {
  spec before = old @hens[hen]

  claim result == before.may_choose(male)
  claim if result { @hens[hen].mate == male } else { identical(self, old self) }
  claim @hens[hen].visits == before.visits
  claim every other in 0..hen_count { other == hen or @hens[other] == (old @hens)[other] }

  courtship = @hens[hen]
  if courtship.mate is not none or courtship.visits.size < fewest_visits { return false }
  if not courtship.has_visited(male) { return false }
  @hens[hen].mate = male
  @matings[male] += 1
  true
}

// The male with the most matings, or the first of those who tie.
pub fn Season.most_chosen(self) -> MaleId? {
  claim (result is none) == every hen in @hens { hen.mate is none }
  claim if result is some(star) {
    every male, count in @matings {
      count < @matings[star] or (count == @matings[star] and male >= star)
    }
  }

  var star = 0
  for male, count in @matings {
    if count > @matings[star] { star = male }
  }

  if @matings[star] > 0 { star } else { none }
}

pub spec fn keeps_choices(before: Season, after: Season) -> Bool {
  every hen in 0..hen_count {
    before.hens[hen].mate is none or after.hens[hen].mate == before.hens[hen].mate
  }
}
