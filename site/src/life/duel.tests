import ./dice { Dice }

test "the male with more energy ends up with the ring, whichever of them started it" {
  var dice = Dice(1)
  var males = [Male(10, 5, edit dice), Male(10, 6, edit dice)]
  while males[0].stamina.energy == 0 { _ = males[0].step(true, 0, edit dice) }

  holder = each(0, 1)
  var duel = Duel { challenger: 1 - holder, holder }
  while not duel.is_over() { duel.step(edit males) }
  expect (males[0].site, males[1].site) == (5 + holder, 6 - holder)
}
