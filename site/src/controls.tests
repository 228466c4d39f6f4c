// The toolbar and the keyboard.
import shading { vec2 }
import test_tabs { css, open_tab, role, wait }
import ./page/toolbar
import ./reading { is_other_shown, wait_for }
import ./viewer { Viewer }

with test_tabs

test "the toolbar puts out decoys, gathers them, and sets how much hens copy" {
  tab = open_tab("/")
  hint = "Tap the grass beside a dancer to put down a decoy hen, or tap a bird to follow it."
  expect tab.is_visible(hint) and tab.is_disabled("Gather the decoys")
  tab.click("Back an underdog")
  expect tab.has_text("Gather the decoys", "3 of 6 decoys out") and not tab.is_visible(hint)
  for _ in 0..2 { tab.press("u") }
  expect tab.has_text("Gather the decoys", "6 of 6 decoys out")
  tab.click("Gather the decoys")
  expect tab.has_text("Gather the decoys", "0 of 6 decoys out")
  tab.type(css("input"), "85")
  expect tab.texts(css("output")) == ["85%"]
}

test "the years can be paused or hurried, and go on after the GPU is lost" {
  set_time_limit(20m)
  tab = Viewer().tab
  tab.click("Hurry the years")
  tab.click("Pause")
  wait(14s)
  expect tab.texts(css(".date")) == ["Year 1 · Spring dawn"]
  tab.click("Pause")
  wait(14s)
  expect tab.texts(css(".date")) == ["Year 1 · Winter"]
  tab.lose_gpu(missing_for: 1s)
  wait(8s)
  expect tab.texts(css(".date")) == ["Year 2 · Spring dawn"]
}

test "a right click, which is for the browser's menu, puts down no decoy" {
  tab = open_tab("/")
  tab.right_click(css("canvas"))
  expect tab.has_text("Gather the decoys", "0 of 6 decoys out")
  tab.click(css("canvas"))
  expect tab.has_text("Gather the decoys", "1 of 6 decoys out")
}

test "whatever a tap can do, the keys can do too" {
  set_time_limit(20m)
  var viewer = Viewer()
  viewer.pass(10)
  (tab, world) = (viewer.tab, copy viewer.twin)
  viewer.press("p")
  male =
    world.males.first_where(one => viewer.sees_clearly(one.body)) else panic("none is in sight")
  viewer.tap_by_keys(male.body.at, height: 0.5)
  expect tab.texts(css(".bird h2")) == [male.identity.name]

  hen = world.hens.first_where(one => one.presence == 1 and viewer.sees_clearly(one.body))
    else panic("none is in sight")
  viewer.tap_by_keys(hen.body.at, height: 0.5)
  expect tab.texts(css(".bird h2")) == ["A hen's opinion"]

  place = vec2(-19, -3)
  viewer.tap_by_keys(place)
  expect tab.has_text("Gather the decoys", "1 of 6 decoys out")
  viewer.tap(place, height: 0.5)
  expect tab.has_text("Gather the decoys", "0 of 6 decoys out") and tab.count(css(".sight")) == 0
  viewer.tap(place)
  viewer.tap_by_keys(place, height: 0.5)
  expect tab.has_text("Gather the decoys", "0 of 6 decoys out")
}

test "tabbing to the prairie shows the sight, which stays in the window" {
  tab = open_tab("/")
  tab.resize(960, 600)
  tab.press("tab")
  expect tab.is_visible("Shift and the arrows aim, and Enter taps.")
  for _ in 0..40 { tab.press("shift+up") }
  sight = tab.bounding_box(css(".sight"))
  expect (sight.x + sight.width / 2, sight.y + sight.height / 2) == (480, 0)
  tab.press("tab")
  expect tab.count(css(".sight")) == 0
}

test "tabbing along the toolbar shows every tip that a mouse would find there" {
  tab = open_tab("/")
  tab.press("u")
  tab.focus(css("canvas"))
  var tips = List<Text>()
  for _ in 0..tab.count(css(".tools > *")) {
    tab.press("tab")
    wait(1s)
    tips.append(tab.texts(role(:tooltip)))
  }

  expect tips.has("How far hens go by a male's company, and not his effort")
  expect tips.size == tab.count(css(".tools > *"))
}

test "a shortcut whose key is held down runs just once" {
  key = each(toolbar.Command.all.map(command => command.keys))
  (pressed, held) = (open_tab("/"), open_tab("/"))
  pressed.press(key)
  held.key_down(key)
  held.key_repeat(key)
  held.key_up(key)
  expect held.screen() == pressed.screen()
}

test "W switches back, though it disabled the button that had the focus" {
  tab = open_tab("/")

  // Asking about the layout moves the test to Chromium, whose disabled buttons hear no keys.
  expect tab.bounding_box(css(".switch")).width > 0
  tab.click("Back an underdog")
  tab.click(each("Back an underdog", "Give him three decoys", "Gather the decoys"))
  for is_away in [true, false] {
    tab.press("w")
    expect is_other_shown(tab) == is_away
  }
}

test "the keys still work once the summer has disabled \"Clap\" while it had the focus" {
  set_time_limit(20m)
  tab = Viewer().tab
  tab.click("Hurry the years")
  tab.click("Clap")
  wait_for(tab, "Year 1 · Summer")
  tab.press("w")
  expect is_other_shown(tab)
}
