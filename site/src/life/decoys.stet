// The viewer's wooden hens. A decoy is only a place: it has no id in the season's record, so it has
// no way to choose anyone.
import shading { Vec2 }
import ./prairie { distance }

pub const limit = 6

// A decoy keeps a male company if his is the nearest ring, and its middle is within this distance.
pub const reach: F32 = 3.2

pub type Decoys { pub readonly places: List<Vec2> = [] }
  claim @places.size <= limit

pub fn Decoys.new() -> Decoys { Decoys {} }

// If they're all out already, the one that has stood longest is moved.
pub fn Decoys.put(edit self, at: Vec2) {
  claim @places.size == min(old @places.size + 1, limit)

  if @places.size == limit { _ = @places.remove(0) }
  @places.push(at)
}

pub fn Decoys.pick_up(edit self, at: Vec2) { @places.retain(place => place != at) }
pub fn Decoys.gather(edit self) { @places.clear() }

// For each decoy that's beside one of these rings, the position of that ring.
pub fn Decoys.hosts(self, rings: [Vec2]) -> List<Int> {
  @places.filter_map(place => host(place, rings))
}

// The decoys that no male has come to yet.
pub fn Decoys.strays(self, rings: [Vec2]) -> List<Vec2> {
  @places.filter(place => host(place, rings) is none)
}

fn host(place: Vec2, rings: [Vec2]) -> Int? {
  nearest = try rings.min_by(ring => distance(ring, place))
  if distance(nearest, place) <= reach { rings.find(nearest) } else { none }
}
