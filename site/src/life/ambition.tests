import ./dice { Dice }
import ./lek { Company }
import ./lineage { Identity }
import ./rings { Rings }

// An unknown male, whose id is 0, and a rival across the prairie from him. Both are dancing alone.
data Rivals { males: List<Male>, company: List<Company>, rings: Rings, decoys: Decoys }

const rivals_site = 30

fn Rivals.new() -> Rivals {
  var dice = Dice(1)
  males = [0, rivals_site].map(site => {
    var male = Male(Identity { name: "Otis", vigor: 10, last_year: 1 }, site, edit dice)
    while not male.is_dancing() { _ = male.step(true, 0, edit dice) }
    male
  })

  Rivals { males, company: [Company {}, Company {}], rings: Rings(), decoys: Decoys() }
}

fn Rivals.coveted(self) -> Int? {
  coveted_site(0, Lek { males: @males, company: @company, rings: @rings }, @decoys)
}

fn Rivals.tread_bare(edit self, site: Int) {
  for _ in 0..6 { @rings.tread(site, 250) }
}

test "a male stays where he is, until an old ring draws him" {
  var rivals = Rivals()
  expect rivals.coveted() is none
  rivals.tread_bare(5)
  expect rivals.coveted() == 5
}

test "a male wants a place beside a celebrity" {
  var rivals = Rivals()
  for _ in 0..20 { rivals.males[1].be_chosen() }
  site = rivals.coveted() else panic("he stayed where he was")
  expect site != rivals_site
  expect prairie.distance(prairie.sites[site], prairie.sites[rivals_site]) < 5
}

test "he won't fight a male who has company, or a much greater name, or is on the move" {
  var rivals = Rivals()
  rivals.tread_bare(rivals_site)
  rivals.decoys.surround(prairie.sites[rivals_site])
  expect rivals.coveted() == rivals_site

  match each(0..3) {
    0 => rivals.company[1] = Company { decoys: 1 }
    1 => for _ in 0..6 { rivals.males[1].be_chosen() }
    else => rivals.males[1].move_to(rivals_site)
  }

  expect rivals.coveted() != rivals_site
}
