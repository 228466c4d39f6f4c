test "a bout has as many stamps as his vigor, or half as many if he's alone" (
  vigor: Vigor,
  has_company: Bool,
) {
  var dice = Dice(1)
  var male = Male(vigor, 0, edit dice), stamps = 0
  while not male.is_dancing() { _ = male.step(true, has_company, edit dice) }
  for _ in 0..bout_ticks {
    if male.step(true, has_company, edit dice) { stamps += 1 }
  }

  expect stamps == (if has_company { vigor } else { vigor / 2 })
  expect male.stamina.energy == 600 - 4 * stamps
}
