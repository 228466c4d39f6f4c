// The terms in which world.stet states its claims. None of this runs.
import ../rules/opinion { MaleId }
import ../rules/season { HenId }
import ../rules/stamina { Stamina }
import ./calendar
import ./hen { is_true_account }
import ./lek { Company, Lek }
import ./lineage { Identity }
import ./male { Male }
import ./world { World }

pub spec fn has_own_rings(males: [Male]) -> Bool {
  every i, one in males {
    every j, other in males { i == j or one.site != other.site }
  }
}

// Whether this hen, if she set off back to a male, took her favorite as things then stood, and if
// she chose, took the male whom she had set off to.
pub spec fn goes_by_favorite(before: World, after: World, id: HenId) -> Bool {
  (plan, courtship) = (before.hens[id].plan, after.season.hens[id])
  sets_off_well = if after.hens[id].plan is :accepting(male) and plan != :accepting(male) {
    opinion.favorite(courtship.visits, before.copying) == male
  }

  chooses_well = if courtship.mate is some(male) and before.season.hens[id].mate != male {
    plan == :accepting(male)
  }

  sets_off_well and chooses_well
}

// Whether any visit that's new to this hen's record is to the male whom she was watching, and holds
// his stamps since she began, and the decoys and other hens in his `company`.
pub spec fn records_what_she_saw(
  before: World,
  after: World,
  company: [Company],
  id: HenId,
) -> Bool {
  lek = Lek { males: after.males, company, rings: after.rings }
  every visit in after.season.hens[id].visits {
    before.season.hens[id].visits.has(visit) or is_true_account(visit, before.hens[id].plan, lek)
  }
}

// Whether this hen, if the summer has just started or she had finished courting, recorded nothing
// and has finished now.
pub spec fn stops_courting_for_good(before: World, after: World, id: HenId) -> Bool {
  if after.date.is_start_of(:summer) or before.hens[id].plan.is_after_courting() {
    identical(after.season, before.season) and after.hens[id].plan.is_after_courting()
  }
}

// The same, of all the hens together.
pub spec fn nobody_courts_after_spring(before: World, after: World) -> Bool {
  if after.date.is_start_of(:summer) or is_courting_over(before) {
    identical(after.season, before.season) and is_courting_over(after)
  }
}

pub spec fn is_courting_over(world: World) -> Bool {
  every hen in world.hens { hen.plan.is_after_courting() }
}

// Whether this hen did as she should at a clap in the spring. If she was hidden or already fleeing,
// she carries on. Otherwise she takes fright where she stands, and if she hasn't chosen, forgets
// her visits and will start over.
pub spec fn heeds_clap(before: World, after: World, id: HenId) -> Bool {
  (was, hen, courtship) = (before.hens[id], after.hens[id], after.season.hens[id])
  is_hidden = was.plan == :nesting or (was.plan == :waiting and was.body.at == was.home)
  if is_hidden or was.plan is :fleeing(_) {
    identical(hen, was) and (not is_hidden or courtship == before.season.hens[id])
  } else {
    identical(hen.body, was.body)
      and hen.plan == :fleeing(courtship.mate is none)
      and (courtship.mate is not none or courtship.visits.is_empty())
  }
}

// Whether the annals mention a decoy, or a hen has counted one this season.
pub spec fn recalls_decoys(world: World) -> Bool {
  world.annals.mentions_decoys()
    or any hen in world.season.hens { hen.visits.any(visit => visit.decoys > 0) }
}

// Whether the decoys were left alone, and the records began to mention them only if some were out.
pub spec fn invents_no_decoys(before: World, after: World) -> Bool {
  identical(after.decoys, before.decoys)
    and if recalls_decoys(after) { recalls_decoys(before) or not before.decoys.all.is_empty() }
}

// Whether this hen's choice, if she has just made it, was noted as helped if her opinion of him
// owed anything to decoys.
pub spec fn hides_no_decoys(before: World, after: World, id: HenId) -> Bool {
  courtship = after.season.hens[id]
  if courtship.mate is some(male) and before.season.hens[id].mate is none {
    after.annals.this_spring.last() is some(note)
      and note.male == male
      and every visit in courtship.visits {
        visit.male != male or visit.decoys == 0 or note.had_decoys
      }
  }
}

// Whether the annals gained a note for each new mating, and their maps were left alone.
pub spec fn notes_each_choice(before: World, after: World) -> Bool {
  identical(after.annals.springs, before.annals.springs)
    and after.annals.this_spring.size - before.annals.this_spring.size
      == after.season.matings.sum() - before.season.matings.sum()
}

// Whether the spring was written up if it has just ended. At any other tick, no spring may change.
pub spec fn writes_up_spring_as_it_ends(before: World, after: World) -> Bool {
  if after.date.is_start_of(:summer) {
    after.annals.has_written_up(after.date.year(), before.season, before.identities())
  } else {
    identical(after.annals.springs, before.annals.springs)
  }
}

// Whether each hen who has chosen this year is counted once: in the notes while the spring lasts,
// and on its map from then on, when no more can choose.
pub spec fn maps_every_choice(world: World) -> Bool {
  choices = world.season.hens.count(hen => hen.mate is not none)
  tick = world.date.ticks % calendar.year_ticks
  world.date.ticks >= 0
    and if tick < calendar.Phase.summer.starts_at * calendar.ticks_per_second {
      world.annals.this_spring.size == choices
    } else {
      world.annals.this_spring.is_empty()
        and is_courting_over(world)
        and world.annals.springs.last() is some(spring)
        and spring.year == world.date.year()
        and spring.tallies.sum(tally => tally.matings) == choices
    }
}

// Whether each ring that a decoy was watching still belongs to the same male, or to his heir.
pub spec fn stays_with_decoys(before: World, after: World) -> Bool {
  every id, male in before.males {
    if before.decoys.all.any(decoy => decoy.ring == male.ring()) {
      after.males[id].site == male.site
    }
  }
}

// Whether he has no decoys yet, isn't in a fight, and has this spring or the next to dance in.
pub spec fn is_worth_backing(world: World, id: MaleId) -> Bool {
  male = world.males[id]
  not world.decoys.all.any(decoy => decoy.ring == male.ring())
    and not world.duels.any(duel => duel.challenger == id or duel.holder == id)
    and (world.date.phase() == :spring or male.identity.last_year > world.date.year())
}

// Whether he'll live through this spring and the next, or once the spring is over, the next two.
pub spec fn has_two_springs(world: World, id: MaleId) -> Bool {
  first = if world.date.phase() == :spring { world.date.year() } else { world.date.year() + 1 }
  world.males[id].identity.last_year > first
}

// Whether no male has stamped, or gained or lost any energy, or begun to feed.
pub spec fn have_same_stores(before: [Male], after: [Male]) -> Bool {
  after.size == before.size and every id, male in after {
    male.stamina.energy == before[id].stamina.energy
      and male.stamina.stamps == before[id].stamina.stamps
      and (male.stamina.activity != :feeding or before[id].stamina.activity == :feeding)
  }
}

// Whether nothing but stamping and feeding changed a male's energy in this tick. A yearling has
// only what he eats.
pub spec fn accounts_for_energy(before: World, after: World) -> Bool {
  every id, male in after.males {
    male.stamina.follows(before.males[id].stamina)
      or (gives_way(before, after, id) and male.stamina.follows(Stamina()))
  }
}

// Whether the wear is the same everywhere, apart from growing where one of these males was dancing.
pub spec fn is_worn_by_dancers(before: [Int], after: [Int], males: [Male]) -> Bool {
  after.size == before.size and every site, wear in after {
    wear == before[site]
      or (wear > before[site] and males.any(male => male.site == site and male.is_dancing()))
  }
}

// Whether only dancers wore the rings in this tick. The grass regrows just as a spring starts.
pub spec fn accounts_for_wear(before: World, after: World) -> Bool {
  if after.date.is_start_of(:spring) {
    is_worn_by_dancers(before.rings.wear.map(wear => wear * 3 / 4), after.rings.wear, before.males)
  } else {
    is_worn_by_dancers(before.rings.wear, after.rings.wear, before.males)
  }
}

// Whether the male who had this id before has had his last year by now.
pub spec fn is_past_his_years(before: World, after: World, id: Int) -> Bool {
  before.males[id].identity.last_year < after.date.year()
}

// Whether this is the tick at which he should give way to a yearling.
pub spec fn gives_way(before: World, after: World, id: Int) -> Bool {
  after.date.is_start_of(:spring) and is_past_his_years(before, after, id)
}

// Whether each male is who he was a tick ago, apart from those who should give way to yearlings.
pub spec fn keeps_lineage(before: World, after: World) -> Bool {
  every id, male in after.males {
    if gives_way(before, after, id) {
      is_yearling(male.identity, before, after)
    } else {
      male.identity == before.males[id].identity
    }
  }
}

// Whether each male who's past his years has left his ring to a yearling who hasn't eaten yet, and
// every other is untouched.
pub spec fn replaces_just_the_old(before: World, after: World) -> Bool {
  every id, male in after.males {
    if is_past_his_years(before, after, id) {
      is_yearling(male.identity, before, after)
        and male.stamina == Stamina()
        and male.site == before.males[id].site
    } else {
      identical(male, before.males[id])
    }
  }
}

spec fn is_yearling(son: Identity, before: World, after: World) -> Bool {
  is_born_of(son, before) and son.first_year == after.date.year()
}

// Whether his father is a male whom a hen chose in that world's season. He has no known father only
// if none was chosen.
pub spec fn is_born_of(son: Identity, world: World) -> Bool {
  if son.father is some(name) {
    any hen in world.season.hens {
      hen.mate is some(id) and world.males[id].identity.name == name
    }
  } else {
    every hen in world.season.hens { hen.mate is none }
  }
}

// Whether this yearling's name is his alone. No other male has it, none had it as the winter began,
// and no ground that's remembered was founded under it.
pub spec fn has_new_name(before: World, after: World, id: MaleId) -> Bool {
  name = after.males[id].identity.name
  (every other, male in after.males { other == id or male.identity.name != name })
    and (every male in before.males { male.identity.name != name })
    and every ground in after.annals.grounds { ground.founder.name != name }
}
