fn dancer_after(pecks: Int) -> Stamina {
  var stamina = Stamina()
  for _ in 0..pecks { stamina.peck() }
  stamina.move(:go_to_ring)
  stamina.move(:arrive)
  stamina
}

test "a full store pays for 150 stamps, however long he went on eating" {
  var stamina = dancer_after(99)
  while stamina.stamp() {}
  expect (stamina.stamps, stamina.energy) == (150, 0)
}

test "he gets nothing to eat until he has left and reached the food" {
  var stamina = dancer_after(1)
  stamina.peck()
  stamina.move(:go_to_food)
  stamina.peck()
  expect stamina.energy == 30
  expect not stamina.stamp()

  stamina.move(:arrive)
  stamina.peck()
  expect stamina.energy == 60
}
