test "a seventh decoy takes the place of the first" {
  var decoys = Decoys()
  for x in 1..=7 { decoys.put(shading.vec2(F32(x), 0)) }
  expect decoys.places.map(place => place.x) == [2, 3, 4, 5, 6, 7]
}

test "a decoy is company for the nearest ring alone, and for none if that's far" {
  var decoys = Decoys()
  rings = [shading.vec2(0, 0), shading.vec2(4, 0)]
  decoys.put(shading.vec2(2.1, 0))
  decoys.put(shading.vec2(8, 0))
  expect decoys.hosts(rings) == [1]
  expect decoys.strays(rings) == [shading.vec2(8, 0)]
}
