// What a naturalist would write down at the end of each spring. The birds take no notice of it, so
// a ground is only named a tradition because they really have kept coming back.
import shading { Vec2 }
import ../rules/season { Season }
import ./lineage { Identity }
import ./prairie { distance }

pub const ground_radius: F32 = 8.5
const years_kept = 100

// Where a mating took place, and whether decoys had a part in it.
pub data Mating { male: Int, ring: Vec2, had_decoys: Bool }

// A spring's most chosen male.
pub data Favorite { year: Int, name: Text, vigor: Int, matings: Int, had_decoys: Bool }

// A place that was made fashionable by its founder. A good year there has a quarter of all matings.
pub data Ground {
  founder: Favorite,
  center: Vec2,
  good_years: Int = 1,
  poor_years_running: Int = 0,
}

pub fn Ground.name(self) -> Text { "{@founder.name}'s Ground" }
pub fn Ground.is_tradition(self) -> Bool { @good_years >= 3 }
fn Ground.is_forgotten(self) -> Bool { @poor_years_running >= min(@good_years, 3) }
fn Ground.covers(self, place: Vec2) -> Bool { distance(@center, place) < ground_radius }

pub data Tally { ring: Vec2, matings: Int }

// A finished spring, which has no favorite if no hen chose. The grounds are as they were once it
// had been written up.
pub data Spring { year: Int, favorite: Favorite?, tallies: List<Tally>, grounds: List<Ground> }

pub fn Spring.matings(self) -> Int { @tallies.sum(tally => tally.matings) }
pub fn Spring.was_helped(self) -> Bool { @favorite is some(favorite) and favorite.had_decoys }

pub type Annals {
  pub readonly grounds: List<Ground> = [],
  pub readonly springs: List<Spring> = [],
  pub readonly this_spring: List<Mating> = [],
}
  claim @springs.size <= years_kept

pub fn Annals.new() -> Annals { Annals {} }

pub fn Annals.note(edit self, mating: Mating) { @this_spring.push(mating) }

// Whether the latest spring is this one, with the season's most chosen male and a count of the hens
// who chose him. It has no favorite if the season has none.
pub spec fn Annals.has_written_up(self, year: Int, season: Season, males: [Identity]) -> Bool {
  @springs.last() is some(spring)
    and spring.year == year
    and if season.most_chosen() is some(star) {
      spring.favorite is some(favorite)
        and favorite.year == year
        and favorite.name == males[star].name
        and favorite.matings == season.hens.count(hen => hen.mate == star)
    } else {
      spring.favorite is none
    }
}

pub spec fn Annals.mentions_decoys(self) -> Bool {
  @this_spring.any(mating => mating.had_decoys)
    or @springs.any(spring => spring.was_helped())
    or @grounds.any(ground => ground.founder.had_decoys)
}

// The season says who was chosen, and how often. The notes add where, and with what help.
pub fn Annals.close_spring(edit self, year: Int, season: Season, males: [Identity]) {
  claim @has_written_up(year, season, males)
  claim if @mentions_decoys() { old @mentions_decoys() }

  // The favorite is said to have had help just when one of his own matings did.
  claim if season.most_chosen() is some(star) and @springs.last() is some(spring) {
    spring.was_helped()
      == (old @this_spring).any(mating => mating.male == star and mating.had_decoys)
  }

  // Its map has every mating that was noted, and no other map changes until it's a century old.
  claim @this_spring.is_empty()
  claim @springs.last() is some(spring)
    and spring.year == year
    and spring.matings() == old @this_spring.size
    and identical(spring.grounds, @grounds)
  claim identical(
    @springs[..@springs.size - 1],
    (old @springs)[if old @springs.size == years_kept { 1 } else { 0 }..],
  )

  matings = replace(edit @this_spring, [])
  @review_grounds(matings)

  var favorite: Favorite? = none
  if season.most_chosen() is some(id) {
    his = matings.filter(mating => mating.male == id)
    star = Favorite {
      year,
      name: males[id].name,
      vigor: males[id].vigor,
      matings: season.matings[id],
      had_decoys: his.any(mating => mating.had_decoys),
    }

    @found_ground(star, his)
    favorite = star
  }

  if @springs.size == years_kept { _ = @springs.remove(0) }
  @springs.push(Spring { year, favorite, tallies: tally_by_ring(matings), grounds: @grounds })
}

fn tally_by_ring(matings: [Mating]) -> List<Tally> {
  claim result.sum(tally => tally.matings) == matings.size

  var tallies = List<Tally>()
  for mating in matings {
    if tallies.find_where(tally => tally.ring == mating.ring) is some(k) {
      tallies[k].matings += 1
    } else {
      tallies.push(Tally { ring: mating.ring, matings: 1 })
    }
  }

  tallies
}

// His ground is round the ring where he was first chosen, unless another covers that already.
fn Annals.found_ground(edit self, founder: Favorite, his_matings: [Mating]) {
  first = his_matings.first() else panic("a mating wasn't noted")
  if not @grounds.any(ground => ground.covers(first.ring)) {
    @grounds.push(Ground { founder, center: first.ring })
  }
}

fn Annals.review_grounds(edit self, matings: [Mating]) {
  for edit ground in @grounds {
    here = matings.count(mating => ground.covers(mating.ring))
    if here > 0 and here * 4 >= matings.size {
      ground.good_years += 1
      ground.poor_years_running = 0
    } else {
      ground.poor_years_running += 1
    }
  }

  @grounds.retain(ground => not ground.is_forgotten())
}
