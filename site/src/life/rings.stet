// How far the grass has been flattened at each of the prairie's sites.
import ./prairie

// A ring is trodden bare by this many stamps.
const deepest = 1500

type Wear = Int where 0 <= it <= deepest

pub type Rings { pub readonly wear: List<Wear> }

pub fn Rings.new() -> Rings { Rings { wear: List.filled(prairie.sites.size, 0) } }

// This runs from 0 for standing grass to 1 for bare earth.
pub fn Rings.depth(self, site: Int) -> F32 { F32(@wear[site]) / F32(deepest) }

pub fn Rings.tread(edit self, site: Int, feet: u8) {
  @wear[site] = min(@wear[site] + feet, deepest)
}

// A year's growth heals a quarter of the wear.
pub fn Rings.regrow(edit self) {
  claim @wear == (old @wear).map(wear => wear * 3 / 4)

  @wear = @wear.map(wear => wear * 3 / 4)
}
