import ./dice { Dice }
import ./lineage { Identity }

test "the male with more energy ends up with the ring, whichever of them started it" {
  var dice = Dice(1)
  twin = Identity { name: "Otis", vigor: 10, last_year: 1 }
  var males = [Male(twin, 5, edit dice), Male(twin, 6, edit dice)]
  while males[0].stamina.energy == 0 { _ = males[0].step(true, 0, edit dice) }

  holder = each(0, 1)
  var duel = Duel { challenger: 1 - holder, holder }
  while not duel.is_over() { duel.step(edit males) }
  expect (males[0].site, males[1].site) == (5 + holder, 6 - holder)
}

test "the holder keeps his ring if they're evenly matched" {
  var dice = Dice(1)
  twin = Identity { name: "Otis", vigor: 10, last_year: 1 }
  var males = [Male(twin, 5, edit dice), Male(twin, 6, edit dice)]
  var duel = Duel { challenger: 0, holder: 1 }
  while not duel.is_over() { duel.step(edit males) }
  expect (males[0].site, males[1].site) == (5, 6)
}
