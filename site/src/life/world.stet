// Everything that lives on the prairie, moved on one tick at a time. Nothing here draws.
import math { tau }
import ../rules/opinion { Copying, male_count }
import ../rules/season { Season, hen_count }
import ./calendar { Date }
import ./decoys { Decoys }
import ./dice { Dice }
import ./hen { Hen }
import ./lek { Company, Lek }
import ./male { Male }
import ./prairie
import ./rings { Rings }

const opening_second: F32 = 9

pub type World {
  pub readonly date: Date = Date {},
  pub readonly males: List<Male>,
  pub readonly hens: List<Hen>,
  pub readonly season: Season = Season(),
  pub readonly rings: Rings = Rings(),
  pub decoys: Decoys = Decoys(),
  pub copying: Copying = 60,
  dice: Dice,
}

pub fn World.new(seed: Int) -> World {
  var dice = Dice(seed), males = List<Male>()
  var free_sites = List.filled_by(prairie.sites.size, site => site)
  for _ in 0..male_count {
    site = free_sites.swap_remove(dice.below(free_sites.size))
    vigor = 7 + dice.below(5) + dice.below(5)
    males.push(Male(vigor, site, edit dice))
  }

  hens = List.filled_by(hen_count, _ => young_hen(edit dice))

  // The first morning is already under way, so that the first picture has dancers in it.
  var world = World { males, hens, dice }
  while world.date.second() < opening_second { world.step() }
  world
}

fn young_hen(edit dice: Dice) -> Hen {
  home = prairie.margin(dice.between(0, tau))
  Hen(home, home, edit dice)
}

// Who is standing at each male's ring.
pub fn World.company(self) -> List<Company> {
  var company = List.filled(male_count, Company {})
  for hen in @hens {
    if hen.host(@males) is some(id) { company[id].hens += 1 }
  }

  for id in @decoys.hosts(@males.map(male => male.ring())) { company[id].decoys += 1 }
  company
}

pub fn World.step(edit self) {
  @date.ticks += 1
  if @date.is_start_of(:spring) { @begin_year() }

  company = @company()
  @move_males(company)
  @move_hens(company)
}

fn World.move_males(edit self, company: [Company]) {
  is_spring = @date.phase() == :spring
  for id, edit male in @males {
    // The hens who shuffle around him wear the ring down too.
    has_stamped = male.step(is_spring, company[id].size() > 0, edit @dice)
    if has_stamped { @rings.tread(male.site, u8(1 + company[id].hens)) }
  }
}

fn World.move_hens(edit self, company: [Company]) {
  lek = Lek { males: @males, company, rings: @rings }
  for id, edit hen in @hens {
    match hen.step(@date, lek, @season.hens[id], @copying, edit @dice) {
      some(:visited(visit)) => @season.visit(id, visit)
      some(:chose(male)) => if not @season.choose(id, male) {
        panic("a hen broke the rules of choosing")
      }
      none => {}
    }
  }
}

fn World.begin_year(edit self) {
  for edit hen in @hens { hen = hen.next_spring(edit @dice) }
  @rings.regrow()
  @season = Season()
}
