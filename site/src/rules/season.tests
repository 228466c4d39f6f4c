fn after_visits(males: [MaleId]) -> Season {
  var season = Season()
  for male in males {
    season.visit(7, Visit { male, stamps: 10, hens: 0, decoys: 6 })
  }

  season
}

test "a hen can't choose a male whom only another hen has visited" {
  var season = after_visits([1, 2, 3])
  season.visit(8, Visit { male: 4, stamps: 10, hens: 0, decoys: 0 })
  expect not season.choose(7, 4)
}

test "watching one male again doesn't count as visiting several" {
  var season = after_visits([1, 2, 1, 1])
  expect not season.choose(7, 1)
}

test "a hen chooses once, and the decoys that she saw add no matings" {
  var season = after_visits([1, 2, 3])
  expect season.choose(7, 2)
  expect not season.choose(7, 2)
  expect not season.choose(7, 3)
  expect (season.matings[2], season.matings.sum()) == (1, 1)
}
