const feeble = Identity { name: "Otis", vigor: 7, last_year: 1 }
const superb = Identity { name: "Bram", vigor: 15, last_year: 1 }

test "a male has sons in proportion to his matings, and they take after him" {
  var dice = Dice(1)
  sons = List.filled_by(800, _ => hatch(2, [feeble, superb, superb, superb], [], edit dice))
  (of_feeble, of_superb) =
    (sons.filter(son => son.father == "Otis"), sons.filter(son => son.father == "Bram"))
  expect 150 < of_feeble.size < 250 and of_feeble.size + of_superb.size == 800
  expect of_feeble.all(son => son.vigor <= 11) and of_superb.all(son => son.vigor >= 11)
  expect sons.all(son => 4 <= son.last_year <= 8)
}
