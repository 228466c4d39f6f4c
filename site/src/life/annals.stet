// What a naturalist would write down at the end of each spring. The birds take no notice of it, so
// a ground is only named a tradition because they really have kept coming back.
import shading { Vec2 }
import ./lineage { Identity }
import ./prairie { distance }

const ground_radius: F32 = 8.5
const years_kept = 100

// Where a mating took place, and whether decoys stood there.
pub data Mating { male: Int, ring: Vec2, had_decoys: Bool }

// A spring's most chosen male.
pub data Entry { year: Int, name: Text, vigor: Int, matings: Int, had_decoys: Bool }

// A place that was made fashionable by its founder. A good year there has a quarter of all matings.
pub data Ground { founder: Entry, center: Vec2, good_years: Int = 1, poor_years_running: Int = 0 }

pub fn Ground.name(self) -> Text { "{@founder.name}'s Ground" }
pub fn Ground.is_tradition(self) -> Bool { @good_years >= 3 }
fn Ground.is_forgotten(self) -> Bool { @poor_years_running >= min(@good_years, 3) }
fn Ground.covers(self, place: Vec2) -> Bool { distance(@center, place) < ground_radius }

pub type Annals {
  pub readonly entries: List<Entry> = [],
  pub readonly grounds: List<Ground> = [],
  this_spring: List<Mating> = [],
}

pub fn Annals.new() -> Annals { Annals {} }

pub fn Annals.note(edit self, mating: Mating) { @this_spring.push(mating) }

pub fn Annals.close_spring(edit self, year: Int, males: [Identity]) {
  matings = replace(edit @this_spring, [])
  @review_grounds(matings)

  star = matings.max_by(one => matings.count(other => other.male == one.male)) else return
  his = matings.filter(mating => mating.male == star.male)
  entry = Entry {
    year,
    name: males[star.male].name,
    vigor: males[star.male].vigor,
    matings: his.size,
    had_decoys: his.any(mating => mating.had_decoys),
  }

  if not @grounds.any(ground => ground.covers(star.ring)) {
    @grounds.push(Ground { founder: entry, center: star.ring })
  }

  if @entries.size == years_kept { _ = @entries.remove(0) }
  @entries.push(entry)
}

fn Annals.review_grounds(edit self, matings: [Mating]) {
  for edit ground in @grounds {
    here = matings.count(mating => ground.covers(mating.ring))
    if here > 0 and here * 4 >= matings.size {
      ground.good_years += 1
      ground.poor_years_running = 0
    } else {
      ground.poor_years_running += 1
    }
  }

  @grounds.retain(ground => not ground.is_forgotten())
}
