// Taps on the page, at the pixels that a viewer would aim for.
import shading { vec2 }
import test_tabs { css, wait }
import ./page/picking
import ./picture/camera { to_picture }
import ./viewer { Viewer, in_ikes_fourth_spring, is_decoy_blue }

with test_tabs

test "three decoys that touch Ike are his, and win him the spring" {
  set_time_limit(20m)
  var viewer = Viewer()
  tab = viewer.tab
  viewer.click("Pause")
  for pixel in [vec2(559, 330), vec2(522, 330), vec2(541, 312)] { viewer.tap_pixel(pixel) }
  for male in viewer.twin.males {
    name = male.identity.name
    if name is not "Ike" | "Harlan" | "Dell" { continue }
    viewer.tap(male.body.at, height: 0.5)
    expect tab.texts(css(".bird h2")) == [name]
    expect tab.texts(css(".bird dd"))[3]
      == (if name == "Ike" { "0 hens, 3 decoys" } else { "0 hens" })
  }

  viewer.click("Pause")
  viewer.click("Hurry the years")
  wait(11s)
  expect tab.has_text(css(".headline"), "Ike, a feeble dancer, won 33 of this spring's 40 matings.")
}

test "a tap on a decoy picks it up, though a hen is right behind it" {
  set_time_limit(20m)
  var viewer = Viewer()
  tab = viewer.tab
  viewer.press("u")
  tab.click("Stop following")
  wait(25250ms)
  viewer.click("Pause")
  viewer.tap_pixel(vec2(568, 345))
  expect tab.has_text("Gather the decoys", "2 of 6 decoys out") and tab.count(css(".bird")) == 0
}

test "a tap on a famous male's air sac opens his card, and one on open grass puts down a decoy" {
  set_time_limit(20m)
  var viewer = in_ikes_fourth_spring()
  tab = viewer.tab
  for _ in 0..4 { viewer.scroll_in(vec2(532, 350)) }
  viewer.tap_pixel(vec2(320, 218))
  expect tab.texts(css(".bird h2")) == ["Pike"]
  expect tab.has_text("Gather the decoys", "3 of 6 decoys out")
  viewer.tap_pixel(vec2(680, 480))
  expect tab.has_text("Gather the decoys", "4 of 6 decoys out")
}

test "in a crowd, each pixel of a decoy's blue is that decoy's to tap" {
  set_time_limit(20m)
  var viewer = Viewer()
  viewer.press("u")
  viewer.pass(25)
  viewer.look()
  var blue = 0
  for decoy in viewer.twin.decoys.all {
    for k in 0..35 {
      (ground, height) = (decoy.at + vec2(F32(k % 7 - 3) / 10, 0), 0.25 + F32(k / 7) / 11)
      if not is_decoy_blue(viewer.color(ground, height: height)) { continue }
      expect picking.target_at(viewer.twin, to_picture(ground, height: height)) == :decoy(decoy.at)
      blue += 1
    }
  }

  expect blue > 60
}

test "a near miss opens Finch's card, a wider one gives him a decoy, and the sky closes his card" {
  set_time_limit(20m)
  var viewer = Viewer()
  tab = viewer.tab
  viewer.click("Pause")
  viewer.tap_pixel(vec2(373, 441))
  expect tab.texts(css(".bird h2")) == ["Finch"]
  expect tab.has_text("Gather the decoys", "0 of 6 decoys out")
  viewer.tap_pixel(vec2(373, 433))
  expect tab.texts(css(".bird dd"))[3] == "0 hens, 1 decoy"
  viewer.tap_pixel(vec2(480, 40))
  expect tab.count(css(".bird")) == 0 and tab.has_text("Gather the decoys", "1 of 6 decoys out")
}

test "a tap on a chick opens its mother's card, and puts down no decoy" {
  set_time_limit(20m)
  var viewer = Viewer()
  tab = viewer.tab
  viewer.pass(60)
  viewer.click("Pause")
  viewer.tap_pixel(vec2(753, 519))
  expect tab.texts(css(".bird p")) == ["Out with her chicks"]
  expect tab.texts(css(".bird b")) == ["Tad", "Milo", "Cyrus", "Sedge", "Zeke"]
  card = tab.texts(css(".bird"))

  tab.click("Stop following")
  viewer.tap_pixel(vec2(794, 490))
  expect tab.texts(css(".bird")) == card and tab.has_text("Gather the decoys", "0 of 6 decoys out")
}
