test "a bout has as many stamps as his vigor, or half as many if he's alone" (
  vigor: lineage.Vigor,
  admirers: u8,
) {
  var dice = Dice(1)
  var male = Male(Identity { name: "Otis", vigor, last_year: 1 }, 0, edit dice), stamps = 0
  while not male.is_dancing() { _ = male.step(true, admirers, edit dice) }
  for _ in 0..bout_ticks {
    if male.step(true, admirers, edit dice) { stamps += 1 }
  }

  expect stamps == (if admirers > 0 { vigor } else { vigor / 2 })
  expect male.stamina.energy == 600 - 4 * stamps
}
