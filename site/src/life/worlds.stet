// The viewer's own prairie, and the other one, which never gets a decoy.
import shading { Vec2 }
import ../rules/opinion { Copying, MaleId, male_count }
import ./decoys { Decoy }
import ./laws { maps_every_choice, recalls_decoys }
import ./world { Bird, World }

// What the viewer can do with the decoys.
pub type Meddling = put(at: Vec2, beside: MaleId?) | back(MaleId) | pick_up(Vec2) | gather

// The two have one history until the first decoy is put down, so only then is the other copied.
type Parting { year: Int, other: World }

pub type Worlds {
  pub readonly own: World,
  pub readonly is_other_shown: Bool = false,
  parting: Parting? = none,
}
  // The other prairie has never had a decoy.
  claim if @parting is some(parting) { is_untouched(parting.other) } else { is_untouched(@own) }
  // Both are at the same moment, and their hens copy as much.
  claim if @parting is some(parting) {
    parting.other.date == @own.date and parting.other.copying == @own.copying
  }
  // On both, this year's map adds up to the hens who chose.
  claim maps_every_choice(@own)
    and if @parting is some(parting) { maps_every_choice(parting.other) }
  // A male who was alive at the parting is on both or on neither, and is never taken for another.
  claim if @parting is some(parting) {
    parting.year <= @own.date.year() and every id in 0..male_count {
      (ours, theirs) = (@own.males[id].identity, parting.other.males[id].identity)
      ours == theirs or (ours.first_year > parting.year and theirs.first_year > parting.year)
    }
  }

spec fn is_untouched(world: World) -> Bool {
  world.decoys.all.is_empty() and not recalls_decoys(world)
}

pub fn Worlds.new(seed: Int) -> Worlds {
  claim identical(result.own, World(seed)) and identical(result.other(), World(seed))
  claim not result.is_other_shown and not result.have_parted()

  Worlds { own: World(seed) }
}

pub fn Worlds.other(self) -> read World {
  if @parting is some(parting) { parting.other } else { @own }
}

pub fn Worlds.shown(self) -> read World {
  if @is_other_shown { @other() } else { @own }
}

pub fn Worlds.have_parted(self) -> Bool { @parting is not none }

// Whether this id stands for the same living bird on both prairies.
pub fn Worlds.is_on_both(self, bird: Bird) -> Bool {
  claim if result and bird is :male(id) { @own.males[id].identity == @other().males[id].identity }

  parting = @parting else return true
  @own.first_year(bird) <= parting.year and parting.other.first_year(bird) <= parting.year
}

// The claims use these three to say what would become of a prairie that was by itself.
fn stepped(take world: World) -> World {
  world.step()
  world
}

fn with_copying(take world: World, copying: Copying) -> World {
  world.copying = copying
  world
}

fn clapped(take world: World) -> World {
  world.clap()
  world
}

pub fn Worlds.step(edit self) {
  claim identical(@own, stepped(old @own)) and identical(@other(), stepped(old @other()))

  @own.step()
  if edit @parting is some(parting) { parting.other.step() }
}

pub fn Worlds.set_copying(edit self, copying: Copying) {
  claim identical(@own, with_copying(old @own, copying))
  claim identical(@other(), with_copying(old @other(), copying))

  @own.copying = copying
  if edit @parting is some(parting) { parting.other.copying = copying }
}

// Both prairies hear it, so that they still differ only by the decoys.
pub fn Worlds.clap(edit self) {
  claim identical(@own, clapped(old @own)) and identical(@other(), clapped(old @other()))

  @own.clap()
  if edit @parting is some(parting) { parting.other.clap() }
}

pub fn Worlds.switch(edit self) {
  claim identical(self, Worlds { ..old self, is_other_shown: not old @is_other_shown })

  @is_other_shown = not @is_other_shown
}

// Returns false, having done nothing, while the other prairie is shown.
pub fn Worlds.meddle(edit self, meddling: Meddling) -> ignorable Bool {
  claim result == not old @is_other_shown
  claim result or identical(self, old self)
  claim identical(@other(), old @other())
  claim @have_parted() == (old @have_parted() or not @own.decoys.all.is_empty())
  claim if result and meddling is :put(at, some(id)) {
    @own.decoys.all.last() is some(decoy)
      and identical(decoy, Decoy { at, ring: @own.males[id].ring() })
  }

  if @is_other_shown { return false }
  if @parting is none and meddling is :put(_, _) | :back(_) {
    @parting = Parting { year: @own.date.year(), other: @own }
  }

  match meddling {
    :put(at, beside) => {
      rings = @own.males.map(male => male.ring())
      @own.decoys.put(Decoy(at, rings, beside: beside))
    }
    :back(id) => @own.decoys.surround(@own.males[id].ring())
    :pick_up(at) => @own.decoys.pick_up(at)
    :gather => @own.decoys.gather()
  }

  true
}
