// Switching between the viewer's own prairie and the one without decoys.
import shading { vec2 }
import test_tabs { BrowserTab, css, wait }
import ./life/body { Body }
import ./life/running { run_to }
import ./life/world { World }
import ./reading { is_other_shown, on_map, open_notes, table_rows, wait_for }
import ./viewer { Viewer, hurrying_with_ike_backed }

with test_tabs

// Backs Ike, and pauses at the first moment from this year on when a bird is found, and taps it.
// `find` is given the viewer's own prairie, and then the other.
fn follow_when(year: Int, find: fn(World, World) -> Body?) -> BrowserTab {
  var viewer = hurrying_with_ike_backed(), other = World(1)
  loop {
    viewer.pass(1)
    if viewer.twin.date.year() < year { continue }
    run_to(edit other, viewer.twin.date)
    body = find(viewer.twin, other) else continue
    if not viewer.sees_clearly(body) { continue }
    viewer.click("Pause")
    viewer.tab.click("Stop following")
    viewer.tap(body.at, height: 0.5)
    return viewer.tab
  }
}

test "the other prairie shows Ike's spring without decoys, and nothing done there moves one" {
  set_time_limit(20m)
  var viewer = hurrying_with_ike_backed()
  (tab, meadow) = (viewer.tab, vec2(19, 2))
  wait_for(tab, "Year 1 · Summer")
  wait(1s)
  viewer.click("Pause")
  expect not is_other_shown(tab)
  expect tab.texts(css(".bird dt"))[4..] == ["Matings", "Without decoys", "First spring"]
  expect tab.texts(css(".bird dd"))[4..] == ["33 this year", "0", "Year 1"]
  expect tab.texts(css(".headline")) == [
    "Ike, a feeble dancer, won 33 of this spring's 40 matings. Without decoys, he won 0 and Milo won 20.",
  ]

  tab.press("w")
  expect is_other_shown(tab) and tab.texts(css(".date")) == ["Year 1 · Summer"]
  expect tab.texts(css(".bird h2")) == ["Ike"]
  expect tab.texts(css(".bird dd"))[3..] == ["0 hens", "0 this year", "Year 1"]
  expect tab.texts(css(".headline"))
    == ["Milo, an ordinary dancer, won 20 of this spring's 40 matings."]
  expect tab.texts(css(".favorites b"))[0] == "Milo"

  viewer.tap(meadow)
  viewer.tap(viewer.twin.decoys.all[0].at, height: 0.5)
  for key in ["u", "g"] { tab.press(key) }
  for button in ["Give him three decoys", "Back an underdog", "Gather the decoys"] {
    expect tab.is_disabled(button)
  }

  viewer.look()
  expect not viewer.twin.decoys.all.any(decoy => viewer.shows_decoy(decoy.at))
  expect not viewer.shows_decoy(meadow) and tab.texts(css(".bird h2")) == ["Ike"]

  tab.press("w")
  viewer.look()
  expect not is_other_shown(tab) and tab.has_text("Gather the decoys", "3 of 6 decoys out")
  expect viewer.twin.decoys.all.all(decoy => viewer.shows_decoy(decoy.at))
  expect not viewer.shows_decoy(meadow)
}

test "each prairie has its own tables, however often the viewer switches" {
  set_time_limit(20m)
  tab = hurrying_with_ike_backed().tab
  for _ in 0..10 {
    wait(7s)
    tab.click("Without decoys")
  }

  wait_for(tab, "Year 5 · Summer")
  open_notes(tab, "Males")
  expect table_rows(tab)[0] == "Flint|11|19"
  tab.click("Years")
  expect table_rows(tab) == [
    "5|Flint|11|19|None",
    "4|Pike|13|23|None",
    "3|Harlan|13|23|None",
    "2|Ike|7|21|Decoys",
    "1|Ike|7|33|Decoys",
  ]

  tab.click("Close")
  tab.press("w")
  open_notes(tab, "Males")
  expect table_rows(tab)[0] == "Roscoe|13|36"
  tab.click("Years")
  expect table_rows(tab) == [
    "5|Roscoe|13|36|None",
    "4|Pike|13|26|None",
    "3|Pike|13|32|None",
    "2|Pike|13|35|None",
    "1|Milo|11|20|None",
  ]
}

test "\"Hens copy\" acts on both prairies, whichever is shown" {
  set_time_limit(20m)
  tab = hurrying_with_ike_backed().tab
  wait_for(tab, "Year 1 · Summer")
  tab.press("w")
  tab.type(css("input"), "5")
  wait_for(tab, "Year 2 · Summer")
  for (name, won) in [("Percy", "9"), ("Pike", "17")] {
    expect tab.texts(css(".favorites b"))[0] == name
    expect tab.texts(css(".favorites li > span"))[0] == won and tab.texts(css("output")) == ["5%"]
    tab.press("w")
  }
}

test "two Flints who were born after the first decoy are different birds" {
  set_time_limit(20m)
  tab = follow_when(5, (own, other) => {
    expect other.males.any(
      male => (male.identity.name, male.identity.father, male.identity.first_year)
        == ("Flint", "Pike", 5)
    )
    own.males.first_where(male => male.identity.name == "Flint")?.body
  })

  expect tab.texts(css(".bird h2")) == ["Flint, son of Pike"]
  expect tab.texts(css(".bird dt"))[4..] == ["Matings", "First spring"]
  expect tab.texts(css(".bird dd"))[5] == "Year 5"
  tab.press("w")
  tab.click("Pause")
  wait(1s)
  expect is_other_shown(tab) and tab.count(css(".bird, .notice")) == 0
}

test "a switch keeps following a hen only if she's alive on the other prairie too" {
  set_time_limit(20m)
  lives_on_both = each(true, false)
  tab = follow_when(2, (own, other) => {
    for id, hen in own.hens {
      is_there = other.hens[id].home == hen.home
      if hen.first_year == 1 and hen.presence == 1 and is_there == lives_on_both { return hen.body }
    }

    none
  })

  expect tab.texts(css(".bird h2")) == ["A hen's opinion"]
  tab.press("w")
  tab.click("Pause")
  wait(250ms)
  expect tab.count(css(".notice")) == 0 and tab.is_visible(css(".bird")) == lives_on_both
}

test "with no decoy, a switch keeps any bird and the camera, and a new prairie ends the visit" {
  set_time_limit(20m)
  var viewer = Viewer()
  viewer.pass(88 + 54)
  tab = viewer.tab
  viewer.click("Pause")
  viewer.tap_a_male()
  for _ in 0..6 { tab.press_in(css("canvas"), "+") }
  for _ in 0..30 { tab.press("up") }
  words = css(".masthead, .favorites, .bird")
  (said, tag) = (tab.texts(words), tab.bounding_box(css(".name")))
  expect tag.y > 600 and not said.any(text => text.contains("Without decoys"))

  tab.press("w")
  wait(1s)
  expect is_other_shown(tab) and tab.texts(words) == said and tab.bounding_box(css(".name")) == tag

  tab.click("Field notes")
  expect tab.has_text(css(".chapter"), "Any nudge changes who meets whom")
  tab.click("Maps")
  for side in [1, 2] {
    expect on_map(tab, side, ".count") == ["35", "2", "1", "1", "1"]
  }

  tab.click("Start a new prairie")
  tab.click("Start afresh")
  expect not is_other_shown(tab)
  tab.press("w")
  expect tab.texts(css(".date")) == ["Year 1 · Spring dawn"]
  open_notes(tab, "Maps")
  expect tab.is_visible("The first spring isn't over yet.") and tab.count(css(".maps")) == 0
}
