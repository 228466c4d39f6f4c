test "a seventh decoy takes the place of the first" {
  var decoys = Decoys()
  for x in 1..=7 { decoys.put(Decoy(shading.vec2(F32(x), 0), [])) }
  expect decoys.all.map(decoy => decoy.at.x) == [2, 3, 4, 5, 6, 7]
}

test "a decoy prefers a ring that's in use, and watches nothing from outside the dancing ground" {
  (near, next) = (prairie.sites[0], prairie.sites[1])
  between = near.mix(next, 0.4)
  expect Decoy(between, [next]).ring == next
  expect Decoy(between, [next, near]).ring == near
  expect Decoy(between, []).ring == near
  expect Decoy(shading.vec2(30, 0), [near]).ring is none
}

test "a decoy that's beside a male watches his ring, though another's is nearer" {
  (near, next) = (prairie.sites[0], prairie.sites[1])
  expect Decoy(near.mix(next, 0.4), [next, near], beside: 0).ring == next
}

test "a decoy watches a ring only from within a few steps of it" {
  far_ring = shading.vec2(40, 0)
  expect Decoy(shading.vec2(43, 0), [far_ring]).ring == far_ring
  expect Decoy(shading.vec2(43.5, 0), [far_ring]).ring is none
}

test "surrounding a ring twice leaves three decoys there, and each is picked up by itself" {
  var decoys = Decoys()
  ring = prairie.sites[0]
  for _ in 0..2 { decoys.surround(ring) }
  expect (decoys.watching(ring), decoys.watching(prairie.sites[1])) == (3, 0)
  before = copy decoys.all
  decoys.pick_up(before[1].at)
  expect decoys.all == [before[0], before[2]]
}
