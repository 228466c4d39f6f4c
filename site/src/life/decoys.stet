// The viewer's wooden hens. A decoy has no id in the season's record, so it has no way to choose
// anyone.
import shading { Vec2 }
import ../rules/opinion { MaleId }
import ./prairie { distance }

pub const limit = 6
const reach: F32 = 3.2

// `ring` is the middle of the ring that it seems to be watching. That's settled when it's put down,
// so that the males who crowd in later can't take it from the one it was meant for.
pub data Decoy { at: Vec2, ring: Vec2? }

// Settles the ring of a decoy that's put down by a tap. `rings_in_use` has each male's, by his id.
// If it's `beside` a male, it watches his, though another may be nearer. Otherwise it watches the
// nearest that's in use, or failing that an empty site, which may lure a male. Who it's beside
// depends on the picture, so page/picking.stet measures that.
pub fn Decoy.new(at: Vec2, rings_in_use: [Vec2], beside: MaleId? = none) -> Decoy {
  if beside is some(id) { return Decoy { at, ring: rings_in_use[id] } }
  Decoy { at, ring: nearest_in_reach(rings_in_use, at) else nearest_in_reach(prairie.sites, at) }
}

fn nearest_in_reach(rings: [Vec2], at: Vec2) -> Vec2? {
  rings.filter(ring => distance(ring, at) <= reach).min_by(ring => distance(ring, at))
}

pub type Decoys { pub readonly all: List<Decoy> = [] }
  claim @all.size <= limit

pub fn Decoys.new() -> Decoys { Decoys {} }

// If they're all out already, the one that has stood longest is moved.
pub fn Decoys.put(edit self, decoy: Decoy) {
  claim @all.size == min(old @all.size + 1, limit)

  if @all.size == limit { _ = @all.remove(0) }
  @all.push(decoy)
}

// Puts three around a ring. Doing so twice doesn't stack three more on top of them.
pub fn Decoys.surround(edit self, ring: Vec2) {
  for angle in [0.3, 2.7, 4.3] {
    at = ring + shading.direction(F32(angle)) * 2.1
    @pick_up(at)
    @put(Decoy { at, ring })
  }
}

pub fn Decoys.pick_up(edit self, at: Vec2) { @all.retain(decoy => decoy.at != at) }
pub fn Decoys.gather(edit self) { @all.clear() }
pub fn Decoys.watching(self, ring: Vec2) -> Int { @all.count(decoy => decoy.ring == ring) }
