import ../life/scenes { with_ike_backed }

fn middle(figure: Figure) -> Vec2 {
  camera.to_picture(figure.body.at, height: figure.body.height + 0.5 * figure.size)
}

test "no hen is painted over a decoy, and one with no hen near keeps its place among the males" {
  var world = with_ike_backed().own, crowded = 0, alone = 0
  while world.date.phase() == :spring {
    for _ in 0..10 { world.step() }
    all = figures(world, 0)
    for decoy in all.filter(figure => figure.is_wooden) {
      hens = all.filter(figure => figure.plumage == hen_plumage)
      for hen in hens.filter(hen => (middle(hen) - middle(decoy)).length() < 0.7) {
        expect decoy.body.at.y + decoy.lead > hen.body.at.y + hen.lead
        if hen.body.at.y > decoy.body.at.y { crowded += 1 }
      }

      if hens.all(hen => (middle(hen) - middle(decoy)).length() > 2) {
        expect decoy.lead == 0
        alone += 1
      }
    }
  }

  expect crowded > 0 and alone > 0
}
