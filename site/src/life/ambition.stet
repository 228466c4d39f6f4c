// Where a lesser male would rather dance. Hens are found near famous males, so he wants to be near
// one too.
import ../rules/opinion { MaleId }
import ./decoys { Decoys }
import ./lek { Lek }
import ./male { Male }
import ./prairie { closeness }

// A site that's clearly better than his own, if there is one. It may be one that he'll have to
// fight for.
pub fn coveted_site(id: MaleId, lek: Lek, decoys: Decoys) -> Int? {
  me = lek.males[id]
  var best: Int? = none, to_beat = worth(me.site, me, lek, decoys) * 1.3 + 0.8
  for site, place in prairie.sites {
    nearness = 0.4 + 0.6 * closeness(me.ring(), place, 11)
    appeal = worth(site, me, lek, decoys) * nearness * chance_of_getting(site, me, lek)
    if appeal > to_beat { (best, to_beat) = (site, appeal) }
  }

  best
}

fn worth(site: Int, me: Male, lek: Lek, decoys: Decoys) -> F32 {
  place = prairie.sites[site]
  var glamour: F32 = 0
  for star in lek.males {
    glamour = max(glamour, (star.fame - me.fame * 1.5) * closeness(place, star.ring(), 5.5))
  }

  lure = decoys.watching(place)
  glamour + lek.rings.depth(site) * 2 + F32(lure) * 16
}

// He won't take on a male who has company or a much greater name, nor one who's on the move.
fn chance_of_getting(site: Int, me: Male, lek: Lek) -> F32 {
  id = lek.males.find_where(male => male.site == site) else return 1
  holder = lek.males[id]
  is_fair_game = holder.is_dancing() and lek.company[id].size() == 0 and holder.fame < me.fame + 1.5
  if is_fair_game { 0.8 } else { 0 }
}
