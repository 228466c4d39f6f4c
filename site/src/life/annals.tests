import ../rules/opinion { Visit, male_count }
import ./dice { Dice }

const otis = Mating { male: 0, ring: shading.vec2(-10, 0), had_decoys: true }
const bram = Mating { male: 1, ring: shading.vec2(10, 0), had_decoys: false }

fn Annals.spring(edit self, matings: [Mating]) {
  var record = Season()
  for hen, mating in matings {
    for male in 0..3 {
      record.visit(hen, Visit { male, stamps: 10, hens: 0, decoys: 6 })
    }

    expect record.choose(hen, mating.male)
    @note(mating)
  }

  males = [
    Identity { name: "Otis", vigor: 9, last_year: 9 },
    Identity { name: "Bram", vigor: 14, last_year: 9 },
  ]
  @close_spring((@springs.last()?.year else 0) + 1, record, males)
}

fn Annals.traditions(self) -> List<Text> {
  @grounds.filter(ground => ground.is_tradition()).map(ground => ground.name())
}

test "each spring's favorite is its most chosen male" {
  var annals = Annals()
  annals.spring([bram, otis, otis])
  annals.spring([])
  expect annals.springs.map(spring => spring.favorite)
    == [some(Favorite { year: 1, name: "Otis", vigor: 9, matings: 2, had_decoys: true }), none]
  expect annals.grounds.is_empty()
}

test "three good years make a tradition, and three poor ones end it" {
  var annals = Annals()
  annals.spring([otis])
  annals.spring([otis])
  expect annals.traditions().is_empty()
  annals.spring([otis, bram, bram, bram])
  expect annals.traditions() == ["Otis's Ground"]

  annals.spring([otis, bram, bram, bram, bram])
  annals.spring([bram])
  expect annals.traditions() == ["Otis's Ground", "Bram's Ground"]
  annals.spring([bram])
  expect annals.traditions() == ["Bram's Ground"]
}

test "a male who founds two grounds gives his name to both" {
  var annals = Annals()
  annals.spring([otis])
  annals.spring([Mating { ..otis, ring: bram.ring }, otis])
  expect annals.grounds.map(ground => ground.name()) == ["Otis's Ground", "Otis's Ground"]
}

test "a tie goes to the male who is listed first, as it does in the standings" {
  var annals = Annals()
  annals.spring([bram, otis, otis, bram])
  expect annals.springs.size == 1 and annals.springs[0].favorite?.name == "Otis"
}

test "a favorite had help if decoys stood by at any of his own matings" {
  var annals = Annals()
  annals.spring([otis, bram, bram])
  annals.spring([bram, Mating { ..bram, had_decoys: true }, bram])
  annals.spring([bram])
  expect annals.springs.map(spring => spring.favorite?.had_decoys) == [false, true, false]
}

test "only the last hundred years are kept" {
  var annals = Annals()
  for _ in 0..102 { annals.spring([otis]) }
  expect annals.springs.map(spring => spring.favorite?.year)
    == List.filled_by(100, k => some(k + 3))
}

test "a mating stays at the ring where it took place, whoever has that ring later" {
  var annals = Annals()
  annals.spring([
    otis,
    otis,
    Mating { ..otis, ring: bram.ring },
    Mating { ..bram, ring: otis.ring },
  ])
  spring = annals.springs[0]
  expect spring.tallies
    == [Tally { ring: otis.ring, matings: 3 }, Tally { ring: bram.ring, matings: 1 }]
  expect spring.favorite?.name == "Otis" and spring.favorite?.matings == 3 and spring.matings() == 4
}

test "each of the last hundred springs is kept with the grounds that it left, even an empty one" {
  var annals = Annals()
  for _ in 0..100 { annals.spring([otis]) }
  for _ in 0..3 { annals.spring([]) }
  expect annals.springs.map(spring => spring.year) == List.filled_by(100, k => k + 4)
  expect annals.springs[0].grounds.map(ground => ground.good_years) == [4]
  expect annals.springs[96..].map(spring => (spring.favorite?.year, spring.grounds.size))
    == [(some(100), 1), (none, 1), (none, 1), (none, 0)]
  expect annals.springs[97..].all(spring => spring.tallies.is_empty())
}

test "a good year makes up for the poor ones before it" {
  var annals = Annals()
  for mating in [otis, otis, otis, bram, bram, otis, bram, bram] { annals.spring([mating]) }
  expect annals.traditions().has("Otis's Ground")
}

// A ground is founded at a site that no other covers, so each of these patches has at most one.
fn patches() -> List<List<Vec2>> {
  var all = List<List<Vec2>>()
  for site in prairie.sites.sorted_by(site => site.x.to_int_clamped(-99, 99)) {
    near = all.find_where(patch => patch.all(other => distance(site, other) < ground_radius))
    if near is some(k) { all[k].push(site) } else { all.push([site]) }
  }

  all
}

test "there are enough names though every male dies at once, with as many grounds as can fit" {
  var dice = Dice(1), taken = List<Text>()
  needed = 2 * male_count + patches().size
  for _ in 0..needed { taken.push(lineage.hatch(1, [], taken, edit dice).name) }
  expect Set.of(taken).size == needed
}
