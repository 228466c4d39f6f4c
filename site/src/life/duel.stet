// Two males face off across a ring and leap at each other. The one with more energy left gets it,
// and the other has the ring that the challenger came from.
import shading { sin, vec2 }
import ../rules/opinion { MaleId }
import ./male { Male }

const sparring_ticks = 100

pub data Duel { challenger: MaleId, holder: MaleId, ticks: Int = 0 }

pub fn Duel.involves(self, id: MaleId) -> Bool { id == @challenger or id == @holder }
pub fn Duel.is_over(self) -> Bool { @ticks >= sparring_ticks }

pub fn Duel.step(edit self, edit males: [Male]) {
  ring = males[@holder].ring()
  if @ticks == 0 {
    side = vec2(if males[@challenger].ring().x < ring.x { -0.8 } else { 0.8 }, 0)
    is_challenger_ready = males[@challenger].square_up(ring + side)
    is_holder_ready = males[@holder].square_up(ring - side)
    if not (is_challenger_ready and is_holder_ready) { return }
  }

  @ticks += 1
  leap = sin(F32(@ticks) * 0.19) * 0.8
  males[@challenger].spar(ring, max(leap, 0))
  males[@holder].spar(ring, max(-leap, 0))
  if @is_over() { @settle(edit males) }
}

fn Duel.settle(self, edit males: [Male]) {
  if males[@challenger].stamina.energy <= males[@holder].stamina.energy { return }
  (prize, consolation) = (males[@holder].site, males[@challenger].site)
  males[@challenger].move_to(prize)
  males[@holder].move_to(consolation)
}
