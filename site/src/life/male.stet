// A male dances around his ring in bouts, each a drum roll of stamps and then a boom, until he has
// to go and eat.
import math { tau }
import shading { Vec2, direction }
import ../rules/stamina { Stamina }
import ./body { Body }
import ./calendar { tick_seconds }
import ./dice { Dice }
import ./lineage { Identity }
import ./prairie

pub const bout_ticks = 140
pub const drumming_ticks = 84
pub const ticks_per_peck = 12

pub type Male {
  pub readonly identity: Identity,
  pub readonly body: Body,
  pub readonly stamina: Stamina = Stamina(),
  // His place in prairie.sites, which no other male has.
  pub readonly site: Int,
  // How far he is through his bout.
  pub readonly beat: Int,
  // His reputation, which is about the size of the crowd that he's remembered for.
  pub readonly fame: F32 = 0,
  angle: F32,
  food: Vec2,
}
  claim every method { @stamina.follows(old @stamina) }

pub fn Male.new(identity: Identity, site: Int, edit dice: Dice) -> Male {
  food = food_near(prairie.sites[site], edit dice)
  Male {
    identity,
    body: Body { at: food },
    site,
    beat: dice.below(bout_ticks),
    angle: dice.between(0, tau),
    food,
  }
}

fn food_near(at: Vec2, edit dice: Dice) -> Vec2 {
  dice.near(prairie.nearest_thicket(at), prairie.thicket_radius * 0.95)
}

pub fn Male.ring(self) -> Vec2 { prairie.sites[@site] }
pub fn Male.is_dancing(self) -> Bool { @stamina.activity == :dancing }
pub fn Male.is_at_ring(self) -> Bool { prairie.distance(@body.at, @ring()) <= prairie.ring_radius }

pub fn Male.is_between_bouts(self) -> Bool { @is_dancing() and @beat == bout_ticks - 1 }

// Returns whether he stamped.
pub fn Male.step(edit self, is_spring: Bool, admirers: Int, edit dice: Dice) -> Bool {
  claim result == (@stamina.stamps > old @stamina.stamps)

  if is_spring { @be_seen_with(F32(admirers)) }
  @beat = (@beat + 1) % bout_ticks
  match @stamina.activity {
    :dancing if @stamina.is_spent() or (not is_spring and @beat == 0) => @leave(edit dice)
    :dancing => return @dance(admirers > 0)
    :leaving => if @body.travel(@food) { @stamina.move(:arrive) }
    :feeding if is_spring and @stamina.is_full() and @beat == 0 => @stamina.move(:go_to_ring)
    :feeding => @feed(edit dice)
    :returning => if @body.travel(@place_on_ring()) { @stamina.move(:arrive) }
  }

  false
}

// A name is made much more quickly than it's forgotten.
fn Male.be_seen_with(edit self, admirers: F32) {
  seconds_to_adjust: F32 = if admirers > @fame { 9 } else { 28 }
  @fame += (admirers - @fame) * tick_seconds / seconds_to_adjust
}

pub fn Male.be_chosen(edit self) { @fame += 0.3 }

pub fn Male.move_to(edit self, site: Int) {
  @site = site
  @stamina.move(:go_to_ring)
}

// Breaks off his dance for a duel. Returns true once he's in his place.
pub fn Male.square_up(edit self, place: Vec2) -> Bool {
  @stamina.move(:go_to_ring)
  @body.travel(place)
}

pub fn Male.spar(edit self, toward: Vec2, height: F32) {
  @body.face(toward)
  @body.height = height
}

fn Male.place_on_ring(self) -> Vec2 { @ring() + direction(@angle) * (prairie.ring_radius * 0.8) }

// With nobody to see him, he saves his strength.
fn Male.dance(edit self, has_company: Bool) -> Bool {
  if @beat < drumming_ticks { @angle = shading.modulo(@angle + 1.1 * tick_seconds, tau) }
  @body.walk(@place_on_ring(), 2)

  stamps = if has_company { @identity.vigor } else { @identity.vigor / 2 }
  is_stamp_due(@beat, stamps) and @stamina.stamp()
}

// Spreads a bout's stamps evenly over its drum roll.
fn is_stamp_due(beat: Int, stamps: Int) -> Bool {
  beat < drumming_ticks and beat * stamps % drumming_ticks < stamps
}

fn Male.leave(edit self, edit dice: Dice) {
  @food = food_near(@body.at, edit dice)
  @stamina.move(:go_to_food)
}

fn Male.feed(edit self, edit dice: Dice) {
  if @beat % ticks_per_peck == 0 { @stamina.peck() }
  if @body.walk(@food, 0.5) and dice.chance(0.01) { @food = food_near(@food, edit dice) }
}
