// Puts what's happening into words.
import fields
import ../life/annals { Annals, Ground, Spring }
import ../life/world { Individual, World }
import ../life/worlds { Worlds }
import ../rules/opinion { MaleId, male_count }

// A male with this much fame is in fashion, and gets a name tag.
pub const notable_fame: F32 = 2.5

pub const other_title = "Without your decoys"
pub const no_springs = "The first spring isn't over yet."

pub table talent(vigor: Int) -> Str {
  0..=9   => "a feeble dancer"
  10..=11 => "an ordinary dancer"
  12..=13 => "a good dancer"
  else    => "a superb dancer"
}

pub data Standing { key id: Int, name: Text, vigor: Int, matings: Int }
pub Standing is fields.Fields

// Every male, with the most chosen first. These are the rows of the Males table.
pub fn standings(world: World) -> List<Standing> {
  claim result.size == male_count
  claim every standing in result {
    0 <= standing.id < male_count
      and standing.name == world.males[standing.id].identity.name
      and standing.matings == world.season.hens.count(hen => hen.mate == standing.id)
  }

  claim every k in 1..result.size { result[k - 1].matings >= result[k].matings }

  everyone = List.filled_by(male_count, id => {
    identity = world.males[id].identity
    Standing { id, name: identity.name, vigor: identity.vigor, matings: world.season.matings[id] }
  })

  everyone.sorted_by(standing => -standing.matings)
}

pub data YearRow { year: Int, name: Text, vigor: Int?, matings: Int, help: Text }
pub YearRow is fields.Fields

// The rows of the Years table, with the oldest first.
pub fn years(annals: Annals) -> List<YearRow> {
  // Each spring that's remembered has a row, which credits just what its favorite won.
  claim result.size == annals.springs.size
  claim every k, spring in annals.springs {
    row = result[k]
    row.year == spring.year
      and if spring.favorite is some(star) {
        (row.name, row.vigor, row.matings) == (star.name, some(star.vigor), star.matings)
          and (row.help == "Decoys") == star.had_decoys
      } else {
        row.name == "Nobody" and row.vigor is none and row.matings == 0 and row.help == "None"
      }
  }

  annals.springs.map(spring => YearRow {
    year: spring.year,
    name: spring.favorite?.name else "Nobody",
    vigor: spring.favorite?.vigor,
    matings: spring.favorite?.matings else 0,
    help: if spring.was_helped() { "Decoys" } else { "None" },
  })
}

pub fn headline(worlds: Worlds) -> Text {
  world = worlds.shown()
  match world.date.phase() {
    :spring => fashion(world)
    :summer => outcome(worlds)
    :autumn | :winter => {
      thriving = world.annals.grounds.last_where(ground => ground.poor_years_running == 0)
      thriving.map(prospects) else outcome(worlds)
    }
  }
}

fn fashion(world: World) -> Text {
  famous = world.males.filter(male => male.fame >= notable_fame)
  star = famous.max_by(male => male.fame) else return "Nobody is in fashion yet."
  who = "{star.identity.name}, {talent(star.identity.vigor)},"
  if world.decoys.watching(star.ring()) > 0 {
    "{who} is all the rage, with a little help."
  } else {
    "{who} is in fashion."
  }
}

fn outcome(worlds: Worlds) -> Text {
  world = worlds.shown()
  (best, total) = (standings(world)[0], world.season.matings.sum())
  if total == 0 { return "No hen chose a mate this spring." }
  matings = total.with_noun("mating", "matings")
  said = "{best.name}, {talent(best.vigor)}, won {best.matings} of this spring's {matings}."
  if otherwise(worlds, best.id) is some(more) { "{said} Without decoys, {more}." } else { said }
}

fn is_worth_comparing(worlds: Worlds) -> Bool { worlds.have_parted() and not worlds.is_other_shown }

// How the spring went on the other prairie, given the favorite on the viewer's own.
fn otherwise(worlds: Worlds, favorite: MaleId) -> Text? {
  if not is_worth_comparing(worlds) { return none }
  other = worlds.other()
  star = try other.season.most_chosen()
  theirs = "{other.males[star].identity.name} won {other.season.matings[star]}"
  his = matings_without_decoys(worlds, favorite) else return theirs
  if star == favorite { "he won {his}" } else { "he won {his} and {theirs}" }
}

// What a male of the viewer's prairie has won this year on the other.
pub fn matings_without_decoys(worlds: Worlds, id: MaleId) -> Int? {
  claim (result is not none)
    == (worlds.have_parted() and not worlds.is_other_shown and worlds.is_on_both(:male(id)))
  claim if result is some(won) {
    won == worlds.other().season.hens.count(hen => hen.mate == id)
  }

  if not is_worth_comparing(worlds) or not worlds.is_on_both(:male(id)) { return none }
  worlds.other().season.matings[id]
}

fn prospects(ground: Ground) -> Text {
  if not ground.is_tradition() {
    return "The rings where {ground.founder.name} danced will outlast the snow."
  }

  "{ground.name()} is a tradition, {origin(ground)}."
}

pub fn origin(ground: Ground) -> Text {
  "begun {if ground.founder.had_decoys { "with decoys " } else { "" }}in year {ground.founder.year}"
}

// A map's caption.
pub fn summary(spring: Spring) -> Text {
  favorite = spring.favorite else return "No hen chose a mate."
  matings = spring.matings().with_noun("mating", "matings")
  rings = spring.tallies.size.with_noun("ring", "rings")
  "{favorite.name} won {favorite.matings} of {matings}. Hens chose at {rings}."
}

pub fn death(who: Individual, last_year: Int) -> Text {
  "{if who is :named(name) { name } else { "She" }} died in the winter of year {last_year}."
}
