// Taps on the page, at the pixels that a viewer would aim for.
import shading { vec2 }
import test_tabs { css, wait }
import ./viewer { Viewer }

with test_tabs

test "three decoys that touch Ike are his, and win him the spring" {
  set_time_limit(20m)
  viewer = Viewer()
  tab = viewer.tab
  tab.click("Pause")
  for pixel in [vec2(559, 330), vec2(522, 330), vec2(541, 312)] { viewer.tap_pixel(pixel) }
  for male in viewer.twin.males {
    name = male.identity.name
    if name is not "Ike" | "Harlan" | "Dell" { continue }
    viewer.tap(male.body.at, height: 0.5)
    expect tab.texts(css(".bird h2")) == [name]
    expect tab.texts(css(".bird dd"))[3]
      == (if name == "Ike" { "0 hens, 3 decoys" } else { "0 hens" })
  }

  tab.click("Pause")
  tab.click("Hurry the years")
  wait(11s)
  expect tab.has_text(css(".headline"), "Ike, a feeble dancer, won 33 of this spring's 40 matings.")
}
