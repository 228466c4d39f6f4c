// Everything that lives on the prairie, moved on one tick at a time. Nothing here draws.
import ../rules/opinion { male_count }
import ./calendar { Date }
import ./dice { Dice }
import ./male { Male }
import ./prairie
import ./rings { Rings }

pub type World {
  pub readonly date: Date = Date {},
  pub readonly males: List<Male>,
  pub readonly rings: Rings = Rings(),
  dice: Dice,
}

pub fn World.new(seed: Int) -> World {
  var dice = Dice(seed), males = List<Male>()
  var free_sites = List.filled_by(prairie.sites.size, site => site)
  for _ in 0..male_count {
    site = free_sites.swap_remove(dice.below(free_sites.size))
    vigor = 7 + dice.below(5) + dice.below(5)
    males.push(Male(vigor, site, edit dice))
  }

  // The males eat and fly in before the clock starts, so that the first picture has dancers in it.
  var world = World { males, dice }
  while not world.males.all(male => male.is_dancing()) { world.move_males() }
  world
}

pub fn World.step(edit self) {
  @date.ticks += 1
  if @date.is_start_of(:spring) { @rings.regrow() }
  @move_males()
}

fn World.move_males(edit self) {
  is_spring = @date.phase() == :spring
  for edit male in @males {
    if male.step(is_spring, false, edit @dice) { @rings.tread(male.site, 1) }
  }
}
