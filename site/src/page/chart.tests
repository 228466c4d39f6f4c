import random
import ../life/annals { Favorite }
import ../life/prairie { distance, sites }
import ../rules/season { hen_count }

test "every thicket, and the largest disc or a ground at any site, is wholly on the map" {
  for thicket in prairie.thickets {
    expect bounds.contains(Area { center: thicket, size: vec2(2, 2) * prairie.thicket_radius })
  }

  expect radius(Tally { ring: sites[0], matings: hen_count }) < ground_radius
  for site in sites {
    expect bounds.contains(Area { center: site, size: vec2(2, 2) * ground_radius })
  }
}

test "numbers of two figures at any two rings don't touch" {
  size = vec2(1.25, 0.9) * text_height
  for k, site in sites {
    for other in sites[..k] {
      expect not (Area { center: site, size }).overlaps(Area { center: other, size })
    }
  }
}

// This has a ground at each ring that no other covers, which is far more than the years leave.
fn expect_clear_names(seed: Int, count: Int) {
  var rng = random.new(seed), rings = copy sites
  rng.shuffle(edit rings)
  tallies = rings[..count].map(ring => Tally { ring, matings: hen_count / count })
  founder = Favorite { year: 1, name: "Chester", vigor: 7, matings: 1, had_decoys: false }
  var grounds = List<Ground>()
  for center in rings {
    if grounds.all(ground => distance(ground.center, center) >= ground_radius) {
      grounds.push(Ground { founder, center })
    }
  }

  placed = names(Spring { year: 1, favorite: founder, tallies, grounds })
  expect placed.map(name => name.ground) == grounds
  for k, name in placed {
    expect frame(placed).contains(name.area)
    expect not placed[..k].any(other => other.area.overlaps(name.area))
    expect not tallies.any(tally => name.area.overlaps(Area {
      center: tally.ring,
      size: vec2(2.8, 2.8),
    }))
  }
}

test "however rings and grounds crowd, each name is on the map and covers no number or name" (
  seed: u16,
) {
  expect_clear_names(seed, each(1, 3, 10, 40))
}

test "names find room though every hen chose at a different ring" { expect_clear_names(40, 40) }
