// The words that lie over the picture.
import shading { vec2 }
import test_tabs { css, wait }
import ./boxes { is_within }
import ./picture/camera { to_picture }
import ./reading { open_notes, table_rows }
import ./viewer { Viewer, hurrying_with_ike_backed, in_ikes_fourth_spring }

with test_tabs

test "the captions and the Years table give the date, the famous males and the count of matings" {
  set_time_limit(20m)
  var viewer = Viewer()
  tab = viewer.tab
  expect tab.texts(css(".date")) == ["Year 1 · Spring dawn"]
  expect tab.is_visible("0 of 40 hens have chosen") and tab.count(css(".favorites li")) == 0

  viewer.pass(30)
  famous = viewer.twin.males.filter(male => male.fame >= 2.5).map(male => male.identity.name)
  expect not famous.is_empty() and tab.texts(css(".name")) == famous

  viewer.pass(25)
  mates = viewer.twin.season.hens.filter_map(hen => hen.mate).sorted()
  star = mates.max_by(one => mates.count(other => other == one)) else panic("nobody mated")
  (name, won) = (viewer.twin.males[star].identity.name, mates.count(mate => mate == star))
  expect tab.texts(css(".date")) == ["Year 1 · Summer"]
  expect tab.is_visible("{mates.size} of 40 hens have chosen")
  expect tab.texts(css(".favorites b"))[0] == name
  expect tab.texts(css(".favorites li > span"))[0] == "{won}"
  expect tab.has_text(css(".headline"), "won {won} of this spring's {mates.size} matings.")

  open_notes(tab, "Years")
  expect table_rows(tab) == ["1|{name}|{viewer.twin.males[star].identity.vigor}|{won}|None"]
}

// Any part of the picture can be as pale as a hen or the snow, or as dark as a male or the night.
test "every word that lies over the picture has a panel or a tag behind it" {
  set_time_limit(20m)
  viewer = Viewer()
  tab = viewer.tab
  viewer.tap_a_male()
  tab.click("Hurry the years")
  while tab.count(css(".ground")) == 0 { wait(1s) }
  tab.press_in(css("canvas"), "shift+up")
  for words in [".hint", ".ground", ".sight small", ".masthead", ".favorites", ".bird, .notice"] {
    expect tab.is_visible(css(words))
  }

  bare = tab.texts(css("main :not(.panel, .panel *, .name, :has(.panel, .name))"))
  expect bare.filter(words => not words.is_blank()) == []
}

test "a name stays over its male's head as the viewer zooms in" {
  set_time_limit(20m)
  var viewer = Viewer()
  viewer.pass(1)
  head = to_picture(viewer.twin.males[viewer.twin.underdog()].body.at, height: 1.7)
  viewer.click("Back an underdog")
  before = viewer.tab.bounding_box(css(".label"))
  expect (before.x + before.width / 2 - viewer.camera.to_window(head).x).abs() < 2
  expect (before.y + before.height - viewer.camera.to_window(head).y).abs() < 2

  viewer.tab.press_in(css("canvas"), "+")
  after = viewer.tab.bounding_box(css(".label"))
  expect (after.x + after.width / 2 - 480) / (before.x + before.width / 2 - 480) > 1.1
}

test "a tradition's label hides no dancer, and no panel hides it" {
  set_time_limit(20m)
  var viewer = hurrying_with_ike_backed()
  tab = viewer.tab
  viewer.pass(58)
  viewer.click("Pause")
  dancers = viewer.twin.males.filter(male => male.is_dancing())
  expect dancers.size > 12 and tab.texts(css(".date")) == ["Year 4 · Spring dawn"]

  for (width, height) in [(960, 600), (390, 800), (844, 360), (1400, 900)] {
    viewer.resize(width, height)
    wait(500ms)
    expect tab.is_visible("Ike's Ground") and tab.count(css(".pointers line")) == 1
    label = tab.bounding_box(css(".ground"))
    expect is_within(label, viewer.window())
    for other in tab.bounding_boxes(css(".panels > *, .name")) { expect not label.overlaps(other) }
    for male in dancers { expect not label.overlaps(viewer.male_box(male)) }
  }
}

test "a tradition's label stays as the viewer zooms in on its ground, and goes when that does" {
  set_time_limit(20m)
  var viewer = in_ikes_fourth_spring()
  (tab, world) = (viewer.tab, copy viewer.twin)
  for _ in 0..6 {
    viewer.scroll_in(vec2(532, 350))
    wait(500ms)
    expect tab.is_visible("Ike's Ground") and tab.count(css(".pointers line")) == 1
    label = tab.bounding_box(css(".ground"))
    expect is_within(label, viewer.window())
    others = tab.bounding_boxes(css(".panels > *, .name"))
      + world.males.filter(male => male.is_dancing()).map(male => viewer.male_box(male))
      + world.decoys.all.map(decoy => viewer.decoy_box(decoy.at))
    for other in others { expect not label.overlaps(other) }
  }

  for _ in 0..2 { viewer.drag(vec2(900, 300), vec2(-800, 0)) }
  wait(500ms)
  expect not tab.is_visible("Ike's Ground") and tab.count(css(".pointers line")) == 0
}
