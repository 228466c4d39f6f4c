fn after_visits(males: [MaleId]) -> Season {
  var season = Season()
  for male in males {
    season.visit(7, Visit { male, stamps: 10, hens: 0, decoys: 6 })
  }

  season
}

test "a hen can't choose a male whom only another hen has visited" {
  var season = after_visits([1, 2, 3])
  season.visit(8, Visit { male: 4, stamps: 10, hens: 0, decoys: 0 })
  expect not season.choose(7, 4)
}

test "watching one male again doesn't count as visiting several" {
  var season = after_visits([1, 2, 1, 1])
  expect not season.choose(7, 1)
}

test "a hen chooses once, and the decoys that she saw add no matings" {
  var season = after_visits([1, 2, 3])
  expect season.choose(7, 2)
  expect not season.choose(7, 2)
  expect not season.choose(7, 3)
  expect (season.matings[2], season.matings.sum()) == (1, 1)
}

test "a hen who forgets her visits needs three new ones, and judges a male afresh" {
  var season = after_visits([1, 2, 3])
  season.forget(7)
  expect not season.choose(7, 2)

  again = Visit { male: 2, stamps: 7, hens: 1, decoys: 0 }
  season.visit(7, again)
  expect season.hens[7].visits == [again] and not season.choose(7, 2)
}

test "a hen who has chosen forgets nothing" {
  var season = after_visits([1, 2, 3])
  expect season.choose(7, 2)
  before = copy season
  season.forget(7)
  expect season == before
}
