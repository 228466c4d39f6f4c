// A male's store of energy, and the round that he makes between his ring and his food. Other
// modules can only change a Stamina through these methods, so its rules hold whatever they do.

pub const capacity = 600
pub const stamp_cost = 4
pub const mouthful = 30

pub type Energy = Int where 0 <= it <= capacity
pub type Activity = dancing | leaving | feeding | returning

pub type Stamina {
  pub readonly activity: Activity = :feeding,
  pub readonly energy: Energy = 0,
  pub readonly eaten: Int = 0,
  pub readonly stamps: Int = 0,
}
  // Every stamp of his life was paid for by something that he ate.
  claim @energy == @eaten - @stamps * stamp_cost

// A male starts with nothing, so even his first dance has to be earned.
pub fn Stamina.new() -> Stamina {
  claim result.energy == 0 and result.eaten == 0

  Stamina {}
}

// Whether this could be his store a moment later: he has stamped once and paid for it, which he
// does only while dancing, or else he has spent nothing, and has gained only if he was feeding.
// He can't have begun to feed unless he was leaving.
pub spec fn Stamina.follows(self, before: Stamina) -> Bool {
  if @activity == :feeding and before.activity is :dancing | :returning {
    false
  } else if @stamps == before.stamps {
    @energy == before.energy or (@energy > before.energy and before.activity == :feeding)
  } else {
    before.activity == :dancing
      and @stamps == before.stamps + 1
      and @energy == before.energy - stamp_cost
  }
}

pub fn Stamina.is_spent(self) -> Bool { @energy < stamp_cost }
pub fn Stamina.is_full(self) -> Bool { @energy == capacity }

// Returns whether he was able to stamp.
pub fn Stamina.stamp(edit self) -> Bool {
  claim result == (old @activity == :dancing and old @energy >= stamp_cost)
  claim if result {
    @energy == old @energy - stamp_cost and @stamps == old @stamps + 1
  }

  claim if result { @energy < old @energy } else { identical(self, old self) }
  claim @activity == old @activity

  if @activity != :dancing or @is_spent() { return false }
  @energy -= stamp_cost
  @stamps += 1
  true
}

pub fn Stamina.peck(edit self) {
  claim if old @activity == :feeding { @energy == min(old @energy + mouthful, capacity) }
  claim if old @activity != :feeding { identical(self, old self) }
  claim @activity == old @activity and @stamps == old @stamps

  if @activity != :feeding { return }
  swallowed = min(mouthful, capacity - @energy)
  @energy += swallowed
  @eaten += swallowed
}

pub type Move = go_to_food | go_to_ring | arrive

table activity_after(activity: Activity, move: Move) -> Activity {
  :feeding   | :go_to_food => :feeding
  _          | :go_to_food => :leaving
  _          | :go_to_ring => :returning
  :leaving   | :arrive     => :feeding
  :returning | :arrive     => :dancing
  _          | :arrive     => activity
}

pub fn Stamina.move(edit self, move: Move) {
  claim identical(self, Stamina { ..old self, activity: activity_after(old @activity, move) })

  // The only way to start feeding is to leave first.
  claim if @activity == :feeding { old @activity == :leaving or old @activity == :feeding }

  @activity = activity_after(@activity, move)
}
