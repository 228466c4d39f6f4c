test "a bout has as many stamps as his vigor, or half as many if he's alone" (
  vigor: lineage.Vigor,
  admirers: u8,
) {
  var dice = Dice(1)
  var male = Male(Identity { name: "Otis", vigor, last_year: 1 }, 0, edit dice), stamps = 0
  while not male.is_dancing() { _ = male.step(true, admirers, edit dice) }
  for _ in 0..bout_ticks {
    if male.step(true, admirers, edit dice) { stamps += 1 }
  }

  expect stamps == (if admirers > 0 { vigor } else { vigor / 2 })
  expect male.stamina.energy == 600 - 4 * stamps
}

test "a male who is spent goes to feed, and comes back full" {
  var dice = Dice(1)
  var male = Male(Identity { name: "Otis", vigor: 15, last_year: 1 }, 0, edit dice)
  var changes = List<(stamina.Activity, Int)>()
  for _ in 0..45 * calendar.ticks_per_second {
    activity = male.stamina.activity
    _ = male.step(true, 1, edit dice)
    if male.stamina.activity != activity { changes.push((activity, male.stamina.energy)) }
  }

  expect changes[..6] == [
    (:feeding, 600), (:returning, 600), (:dancing, 0), (:leaving, 0), (:feeding, 600),
    (:returning, 600),
  ]
}

fn Male.spend(edit self, seconds: Int, is_spring: Bool, admirers: Int) {
  var dice = Dice(1)
  for _ in 0..seconds * calendar.ticks_per_second { _ = @step(is_spring, admirers, edit dice) }
}

test "a reputation grows with company, keeps until the next spring, and fades more slowly" {
  var dice = Dice(1)
  var male = Male(Identity { name: "Otis", vigor: 10, last_year: 1 }, 0, edit dice)
  male.spend(20, true, 4)
  earned = male.fame
  expect 3.4 < earned < 4
  male.spend(20, false, 0)
  expect male.fame == earned
  male.spend(20, true, 0)
  expect 1.5 < male.fame < 2
}
