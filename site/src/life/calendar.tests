test "winter's last tick is followed by the next year's spring" {
  (eve, new_year) = (Date { ticks: 88 * 60 - 1 }, Date { ticks: 88 * 60 })
  expect (eve.year(), eve.phase()) == (1, :winter)
  expect (new_year.year(), new_year.phase()) == (2, :spring)
  expect new_year.is_start_of(:spring) and not eve.is_start_of(:winter)
}
