import ./lek { Company }
import ./lineage { Identity }
import ./male { Male }
import ./rings { Rings }

test "a hen who never chose stays on her nest, and has no chicks" {
  var dice = Dice(1)
  var hen = Hen(Vec2.zero(), Vec2.zero(), edit dice)
  rings = Rings()
  lek = Lek { males: [], company: [], rings }
  courtship = season.Season().hens[0]
  for ticks in calendar.Phase.summer.starts_at * ticks_per_second..calendar.year_ticks {
    expect hen.step(Date { ticks }, lek, courtship, 50, edit dice) is none
    expect hen.plan == :nesting
  }
}

// Every male is dancing alone on fresh grass, and has the site whose number is his id.
data Morning { males: List<Male>, company: List<Company>, rings: Rings, copying: Copying = 50 }

fn Morning.new() -> Morning {
  var dice = Dice(1)
  males = List.filled_by(opinion.male_count, site => {
    var male = Male(Identity { name: "Otis", vigor: 10, last_year: 1 }, site, edit dice)
    while not male.is_dancing() { _ = male.step(true, 0, edit dice) }
    male
  })

  Morning { males, company: males.map(_ => Company {}), rings: Rings() }
}

// How many of 2,000 hens who start looking at `haunt` go first to this male.
fn Morning.first_visits(self, id: MaleId, haunt: Vec2) -> Int {
  var dice = Dice(1)
  lek = Lek { males: @males, company: @company, rings: @rings }
  (date, courtship) = (Date { ticks: 40 * ticks_per_second }, season.Season().hens[0])
  plans = List.filled_by(2000, _ => {
    var hen = Hen(haunt, haunt, edit dice)
    _ = hen.step(date, lek, courtship, @copying, edit dice)
    hen.plan
  })

  plans.count(plan => plan == :approaching(id))
}

test "the deeper a ring is worn, the more hens it draws" {
  var morning = Morning()
  fresh = morning.first_visits(3, Vec2.zero())
  for _ in 0..3 { morning.rings.tread(3, 250) }
  half_worn = morning.first_visits(3, Vec2.zero())
  for _ in 0..3 { morning.rings.tread(3, 250) }
  expect half_worn > 2 * fresh and morning.first_visits(3, Vec2.zero()) > 2 * half_worn
}

test "decoys draw hens just as living hens do, and draw more of those who copy" {
  var morning = Morning()
  alone = morning.first_visits(3, Vec2.zero())
  morning.company[3] = Company { hens: 3 }
  with_hens = morning.first_visits(3, Vec2.zero())
  morning.company[3] = Company { decoys: 3 }
  expect with_hens > 4 * alone and morning.first_visits(3, Vec2.zero()) == with_hens
  morning.copying = 5
  expect morning.first_visits(3, Vec2.zero()) < with_hens / 2
}

test "a hen prefers a ring that's near, and above all the one that she knows" {
  morning = Morning()
  ring = prairie.sites[20]
  beside = morning.first_visits(20, ring + shading.vec2(1, 0))
  expect beside > 4 * morning.first_visits(20, ring * -1)
  expect beside < 600 and morning.first_visits(20, ring) > 1700
}

fn after_visiting(males: [MaleId]) -> Courtship {
  var record = season.Season()
  for male in males {
    record.visit(0, Visit { male, stamps: u16(male), hens: 0, decoys: 0 })
  }

  record.hens[0]
}

// What each of 300 hens with this record does next.
fn Morning.plans(self, courtship: Courtship, second: Int) -> List<Plan> {
  var dice = Dice(1)
  lek = Lek { males: @males, company: @company, rings: @rings }
  List.filled_by(300, _ => {
    var hen = Hen(Vec2.zero(), Vec2.zero(), edit dice)
    _ = hen.step(Date { ticks: second * ticks_per_second }, lek, courtship, @copying, edit dice)
    hen.plan
  })
}

fn Morning.share_ready(self, visited: [MaleId], second: Int) -> Int {
  @plans(after_visiting(visited), second).count(plan => plan is :accepting(_)) / 3
}

test "a hen watches three to five males, but makes do with three late in the spring" {
  morning = Morning()
  expect morning.share_ready([1, 2], 40) == 0 and morning.share_ready([1, 2], 50) == 0
  expect 20 < morning.share_ready([1, 2, 3], 40) < 45
  expect 55 < morning.share_ready([1, 2, 3, 4], 40) < 80
  expect morning.share_ready([1, 2, 3, 4, 5], 40) == 100
  expect morning.share_ready([1, 2, 3], 50) == 100
}

test "a hen never goes to watch a male whom she has judged, or one who isn't dancing" {
  var morning = Morning()
  morning.males[2].move_to(2)
  plans = morning.plans(after_visiting([0, 1]), 40)
  expect plans.all(plan => plan is :approaching(id) and id > 2)
}

test "a hen looks near the last male whom she watched, and next spring where she mated" {
  morning = Morning()
  lek = Lek { males: morning.males, company: [Company { hens: 1 }; 24], rings: morning.rings }
  var dice = Dice(1), record = season.Season()
  var hen = Hen(Vec2.zero(), Vec2.zero(), edit dice)
  for ticks in 0..60 * ticks_per_second {
    match hen.step(Date { ticks }, lek, record.hens[0], 50, edit dice) {
      some(:visited(visit)) => {
        expect hen.haunt == prairie.sites[visit.male]
        record.visit(0, visit)
      }
      some(:chose(id)) => expect record.choose(0, id)
      none => {}
    }
  }

  // They're all alike, so her favorite is the first, and she had to come back to him.
  first = record.hens[0].visits[0].male
  expect record.hens[0].mate == first
  expect hen.next_spring(edit dice).haunt == prairie.sites[first]
}

// Moves her on from this tick until `is_done`, and returns the next tick.
fn Morning.run(self, edit hen: Hen, from: Int, is_done: fn(Hen) -> Bool) -> Int {
  var dice = Dice(1), ticks = from
  lek = Lek { males: @males, company: [Company { hens: 1 }; 24], rings: @rings }
  while not is_done(hen) {
    _ = hen.step(Date { ticks }, lek, season.Season().hens[0], 50, edit dice)
    ticks += 1
  }

  ticks
}

test "a hen who starts over looks where she did at dawn, and not beside the last male she watched" {
  var dice = Dice(1)
  (morning, dawn) = (Morning(), shading.vec2(9, 9))
  var hen = Hen(prairie.margin(0), dawn, edit dice)
  ticks = morning.run(edit hen, 0, now => now.haunt != dawn)
  expect hen.plan == :waiting and not hen.is_in_long_grass()

  hen.take_fright(false)
  _ = morning.run(edit hen, ticks, now => now.is_in_long_grass())
  expect hen.haunt == dawn and hen.next_spring(edit dice).haunt == dawn
}

test "a hen who has chosen remembers his ring next spring, though she took fright" {
  var dice = Dice(1)
  var hen = Hen(prairie.margin(0), Vec2.zero(), edit dice)
  (hen.plan, hen.haunt) = (:preening(3), prairie.sites[3])
  hen.take_fright(true)
  expect hen.next_spring(edit dice).haunt == prairie.sites[3]
}
