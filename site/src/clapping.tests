// What the page shows of a clap. life/clap.tests has what it does to the birds.
import test_tabs { css, wait }
import ./reading { wait_for }
import ./rules/opinion { MaleId }
import ./rules/season { HenId }
import ./viewer { Color, Viewer }

with test_tabs

// Taps a hen who fits the description.
fn follow_hen(viewer: Viewer, fits: fn(HenId) -> Bool) -> HenId {
  id = List.filled_by(40, id => id).first_where(fits) else panic("there's no such hen")
  body = viewer.twin.hens[id].body
  viewer.tap(body.at, height: body.height + 0.5)
  id
}

fn dots_toward(viewer: Viewer, hen: HenId, males: [MaleId]) -> List<Color> {
  world = viewer.twin
  males.flat_map(male => viewer.colors_between(world.males[male].body, world.hens[hen].body))
}

test "a clap while paused empties a hen's card and lines, and she starts over when time goes on" {
  set_time_limit(20m)
  var viewer = Viewer()
  viewer.pass(6)
  viewer.click("Pause")
  (tab, before) = (viewer.tab, copy viewer.twin)
  id = follow_hen(viewer, one => before.season.hens[one].visits.size == 2)
  judged = before.season.hens[id].visits.map(visit => visit.male)
  expect tab.is_visible("0 of 40 hens have chosen") and tab.count(css(".bar")) == 2

  viewer.look()
  dotted = dots_toward(viewer, id, judged)
  viewer.press("c")
  expect tab.texts(css(".bird p")) == ["Taking fright"] and tab.count(css(".bar")) == 0
  expect tab.is_visible("She hasn't judged anyone yet.")
  viewer.look()
  bare = dots_toward(viewer, id, judged)
  tab.click("Stop following")
  viewer.look()
  expect bare == dots_toward(viewer, id, judged) and bare != dotted

  // She's still where she was.
  viewer.tap(before.hens[id].body.at, height: before.hens[id].body.height + 0.5)
  viewer.click("Pause")
  while viewer.twin.hens[id].body.at != before.hens[id].home {
    expect tab.texts(css(".bird p")) == ["Taking fright"]
    viewer.pass(1)
  }

  expect tab.texts(css(".bird p")) == ["Looking around"]
  viewer.pass(2)
  expect tab.has_text(css(".bird p"), "Going to see")

  while viewer.twin.date.phase() == :spring { viewer.pass(1) }
  visits = viewer.twin.season.hens[id].visits
  expect 3 <= visits.size <= 5 and tab.count(css(".bird .chosen")) == 1
  expect tab.texts(css(".bird b")) == visits.map(visit => before.males[visit.male].identity.name)
  expect tab.is_visible("40 of 40 hens have chosen")
}

test "a clap takes Ike's hens, and leaves him dancing among his decoys" {
  set_time_limit(20m)
  var viewer = Viewer()
  tab = viewer.tab
  viewer.click("Back an underdog")
  viewer.pass(6)
  viewer.click("Pause")
  (tag, energy) = (tab.bounding_boxes(css(".name")), tab.attribute(css("meter"), "value"))
  expect tab.texts(css(".bird dd"))[3] != "0 hens, 3 decoys"

  viewer.click("Clap")
  expect tab.texts(css(".bird h2")) == ["Ike"] and tab.texts(css(".bird p")) == ["Dancing"]
  expect tab.texts(css(".bird dd"))[3] == "0 hens, 3 decoys"
  expect tab.bounding_boxes(css(".name")) == tag
  expect energy is not none and tab.attribute(css("meter"), "value") == energy
  viewer.look()
  expect viewer.twin.decoys.all.all(decoy => viewer.shows_decoy(decoy.at))
}

test "clapping all spring leaves no hen a mate on either prairie, and the next spring recovers" {
  set_time_limit(20m)
  tab = Viewer().tab
  tab.click("Back an underdog")
  while not tab.is_disabled("Clap") {
    tab.click("Clap")
    tab.press("w")
    wait(5s)
  }

  for _ in 0..2 {
    expect tab.texts(css(".headline")) == ["No hen chose a mate this spring."]
    tab.press("w")
  }

  tab.click("Hurry the years")
  wait_for(tab, "Year 2 · Summer")
  expect tab.is_visible("40 of 40 hens have chosen")
}

test "after the spring, \"Clap\" is disabled and C does nothing, until the next spring starts" {
  set_time_limit(20m)
  var viewer = Viewer()
  tab = viewer.tab
  viewer.pass(52)
  expect not tab.is_disabled("Clap")
  viewer.pass(7)
  viewer.click("Pause")
  _ = follow_hen(
    viewer,
    id => viewer.twin.hens[id].plan == :leading_chicks
      and viewer.sees_clearly(viewer.twin.hens[id].body),
  )
  viewer.press("p")

  for (season, seconds) in [("Summer", 5), ("Autumn", 14), ("Winter", 1)] {
    expect tab.texts(css(".date")) == ["Year 1 · {season}"] and tab.is_disabled("Clap")
    before = tab.screen()
    tab.press("c")
    expect tab.screen() == before
    expect season == "Winter" or tab.texts(css(".bird p")) == ["Out with her chicks"]
    viewer.pass(seconds)
  }

  expect tab.texts(css(".date")) == ["Year 2 · Spring dawn"] and not tab.is_disabled("Clap")
}
