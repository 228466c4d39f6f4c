test "a seventh decoy takes the place of the first" {
  var decoys = Decoys()
  for x in 1..=7 { decoys.put(Decoy(shading.vec2(F32(x), 0), [])) }
  expect decoys.all.map(decoy => decoy.at.x) == [2, 3, 4, 5, 6, 7]
}

test "a decoy prefers a ring that's in use, and watches nothing from outside the dancing ground" {
  (near, next) = (prairie.sites[0], prairie.sites[1])
  between = near.mix(next, 0.4)
  expect Decoy(between, [next]).ring == next
  expect Decoy(between, [next, near]).ring == near
  expect Decoy(between, []).ring == near
  expect Decoy(shading.vec2(30, 0), [near]).ring is none
}
