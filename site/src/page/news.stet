// Puts what's happening into words.
import ../life/annals { Ground }
import ../life/world { Individual, World }
import ../rules/opinion { male_count }

// A male with this much fame is in fashion, and gets a name tag.
pub const notable_fame: F32 = 2.5

pub const other_title = "Without your decoys"

pub table talent(vigor: Int) -> Str {
  0..=9   => "a feeble dancer"
  10..=11 => "an ordinary dancer"
  12..=13 => "a good dancer"
  else    => "a superb dancer"
}

pub data Standing { key id: Int, name: Text, vigor: Int, matings: Int }

// Every male, with the most chosen first.
pub fn standings(world: World) -> List<Standing> {
  claim result.size == male_count
  claim every standing in result {
    0 <= standing.id < male_count
      and standing.name == world.males[standing.id].identity.name
      and standing.matings == world.season.hens.count(hen => hen.mate == standing.id)
  }

  claim every k in 1..result.size { result[k - 1].matings >= result[k].matings }

  everyone = List.filled_by(male_count, id => {
    identity = world.males[id].identity
    Standing { id, name: identity.name, vigor: identity.vigor, matings: world.season.matings[id] }
  })

  everyone.sorted_by(standing => -standing.matings)
}

pub fn headline(world: World) -> Text {
  match world.date.phase() {
    :spring => fashion(world)
    :summer => outcome(world)
    :autumn | :winter => {
      thriving = world.annals.grounds.last_where(ground => ground.poor_years_running == 0)
      thriving.map(prospects) else outcome(world)
    }
  }
}

fn fashion(world: World) -> Text {
  famous = world.males.filter(male => male.fame >= notable_fame)
  star = famous.max_by(male => male.fame) else return "Nobody is in fashion yet."
  who = "{star.identity.name}, {talent(star.identity.vigor)},"
  if world.decoys.watching(star.ring()) > 0 {
    "{who} is all the rage, with a little help."
  } else {
    "{who} is in fashion."
  }
}

fn outcome(world: World) -> Text {
  (best, total) = (standings(world)[0], world.season.matings.sum())
  if total == 0 { return "No hen chose a mate this spring." }
  matings = total.with_noun("mating", "matings")
  "{best.name}, {talent(best.vigor)}, won {best.matings} of this spring's {matings}."
}

fn prospects(ground: Ground) -> Text {
  if not ground.is_tradition() {
    return "The rings where {ground.founder.name} danced will outlast the snow."
  }

  "{ground.name()} is a tradition, {origin(ground)}."
}

pub fn origin(ground: Ground) -> Text {
  "begun {if ground.founder.had_decoys { "with decoys " } else { "" }}in year {ground.founder.year}"
}

pub fn death(who: Individual, last_year: Int) -> Text {
  "{if who is :named(name) { name } else { "She" }} died in the winter of year {last_year}."
}
