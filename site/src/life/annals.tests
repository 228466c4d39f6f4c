const otis = Mating { male: 0, ring: shading.vec2(-10, 0), had_decoys: true }
const bram = Mating { male: 1, ring: shading.vec2(10, 0), had_decoys: false }

fn Annals.spring(edit self, matings: [Mating]) {
  for mating in matings { @note(mating) }
  males = [
    Identity { name: "Otis", vigor: 9, last_year: 9 },
    Identity { name: "Bram", vigor: 14, last_year: 9 },
  ]
  @close_spring(@entries.size + 1, males)
}

fn Annals.traditions(self) -> List<Text> {
  @grounds.filter(ground => ground.is_tradition()).map(ground => ground.name())
}

test "each spring's entry is for its most chosen male" {
  var annals = Annals()
  annals.spring([bram, otis, otis])
  annals.spring([])
  expect annals.entries == [Entry { year: 1, name: "Otis", vigor: 9, matings: 2, had_decoys: true }]
  expect annals.grounds.is_empty()
}

test "three good years make a tradition, and three poor ones end it" {
  var annals = Annals()
  annals.spring([otis])
  annals.spring([otis])
  expect annals.traditions().is_empty()
  annals.spring([otis, bram, bram, bram])
  expect annals.traditions() == ["Otis's Ground"]

  annals.spring([otis, bram, bram, bram, bram])
  annals.spring([bram])
  expect annals.traditions() == ["Otis's Ground", "Bram's Ground"]
  annals.spring([bram])
  expect annals.traditions() == ["Bram's Ground"]
}
