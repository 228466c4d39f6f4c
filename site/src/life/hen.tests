import ./rings { Rings }

test "a hen who never chose stays on her nest, and has no chicks" {
  var dice = Dice(1)
  var hen = Hen(Vec2.zero(), Vec2.zero(), edit dice)
  rings = Rings()
  lek = Lek { males: [], company: [], rings }
  courtship = season.Season().hens[0]
  for ticks in calendar.Phase.summer.starts_at * ticks_per_second..calendar.year_ticks {
    expect hen.step(Date { ticks }, lek, courtship, 50, edit dice) is none
    expect hen.plan == :nesting
  }
}
