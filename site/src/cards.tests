// The card of a bird that's followed, and the notice of its death.
import shading { vec2 }
import test_tabs { BrowserTab, css, open_tab, wait }
import ./life/annals { Spring }
import ./life/body { Body }
import ./life/decoys { Decoy }
import ./life/world { Bird }
import ./reading { wait_for }
import ./rules/season { HenId }
import ./viewer { Viewer, hurrying_with_ike_backed, year_missed }

with test_tabs

type Dismissal = button | sky | switch | new_prairie

// Sets "Hens copy" to 80%, gives Chester two decoys, and pauses once hen 21 has made two visits.
fn pause_after_two_visits(edit viewer: Viewer) -> HenId {
  viewer.tab.type(css("input"), "80")
  viewer.twin.copying = 80
  viewer.pass(4)
  ring = viewer.twin.males[22].ring()
  for place in [ring - vec2(2, 0), ring + vec2(0, 2)] {
    viewer.tap(place)
    viewer.twin.decoys.put(Decoy { at: place, ring })
  }

  viewer.pass(13)
  viewer.click("Pause")
  expect viewer.twin.season.hens[21].visits.size == 2
  21
}

// Another hen stands in front of her middle.
fn tap_her_back(viewer: Viewer, hen: Body) { viewer.tap(hen.at - vec2(0.15, 0), height: 0.55) }

// Each bar's parts for effort and for company, as percentages of a full bar.
fn bars(tab: BrowserTab) -> List<F64> {
  full = tab.bounding_boxes(css(".bar"))[0].width
  tab.bounding_boxes(css(".bar i")).map(part => part.width * 100 / full)
}

test "a backed male's card counts his decoys as company, and not as matings" {
  tab = open_tab("/")
  tab.click("Back an underdog")
  expect tab.texts(css(".bird dd"))[3..] == ["0 hens, 3 decoys", "0 this year", "0", "Year 1"]
  expect tab.has_text(css(".bird"), "a feeble dancer")
  tab.click("Stop following")
  expect tab.count(css(".bird")) == 0
}

test "a backed male's card counts the hens who chose him, and a hen's card marks her choice" {
  set_time_limit(20m)
  var viewer = Viewer()
  (tab, backed) = (viewer.tab, viewer.twin.underdog())
  viewer.click("Back an underdog")
  var found: Int? = none
  while found is none {
    viewer.pass(1)
    found = List
      .filled_by(40, id => id)
      .first_where(
        id => viewer.twin.season.hens[id].mate == backed
          and viewer.twin.hens[id].presence == 1
          and viewer.sees_clearly(viewer.twin.hens[id].body)
      )
  }

  viewer.click("Pause")
  (world, id) = (copy viewer.twin, found else panic("she was just found"))
  won = world.season.hens.count(hen => hen.mate == backed)
  expect tab.texts(css(".bird dd"))[4] == "{won} this year"

  viewer.tap(world.hens[id].body.at, height: 0.5)
  expect tab.texts(css(".bird li:has(.chosen) b")) == [world.males[backed].identity.name]
  companies = world.season.hens[id].visits.map(visit => {
    hens = Int(visit.hens).with_noun("hen", "hens")
    if visit.male == backed { "{hens}, 3 decoys" } else { hens }
  })

  expect tab.texts(css(".bird small.company")) == companies
}

test "the button on Cyrus's card gives him three decoys, which win him the spring" {
  set_time_limit(20m)
  var viewer = Viewer()
  tab = viewer.tab
  viewer.tap_pixel(vec2(383, 394))
  tab.click("Give him three decoys")
  viewer.click("Hurry the years")
  wait_for(tab, "Year 1 · Summer")
  expect tab.texts(css(".headline")) == [
    "Cyrus, an ordinary dancer, won 36 of this spring's 40 matings. Without decoys, he won 0 and Milo won 20.",
  ]
}

test "tapping a hen lights the grass under her, and shows what she saw of each male" {
  set_time_limit(20m)
  var viewer = Viewer()
  viewer.pass(10)
  viewer.click("Pause")
  (tab, world) = (viewer.tab, copy viewer.twin)
  candidates = List.filled_by(40, id => id).filter(id => viewer.sees_clearly(world.hens[id].body))
  id = candidates.max_by(id => world.season.hens[id].visits.size) else panic("no hen is in sight")
  (at, visits) = (world.hens[id].body.at, world.season.hens[id].visits)
  viewer.tap(at, height: 0.5)
  expect not visits.is_empty()
  expect tab.texts(css(".bird b")) == visits.map(visit => world.males[visit.male].identity.name)
  expect tab.texts(css(".bird small.effort")) == visits.map(visit => "{visit.stamps} stamps")

  viewer.look()
  expect viewer.colors(at + vec2(0, 0.35), 0, 0.3).all(color => color.b > 160)
}

test "a dotted line is drawn from a hen to each of the two males she has visited, and no other" {
  set_time_limit(20m)
  var viewer = Viewer()
  id = pause_after_two_visits(edit viewer)
  world = copy viewer.twin
  hen = world.hens[id].body
  viewer.look()
  before = world.males.map(male => viewer.colors_between(male.body, hen))

  tap_her_back(viewer, hen)
  viewer.look()
  for k, male in world.males {
    var dots = 0
    for step, color in viewer.colors_between(male.body, hen) {
      if color.b > before[k][step].b + 60 { dots += 1 }
    }

    // Birds stand in front of some of the dots.
    expect if world.season.hens[id].has_visited(k) { dots * 2 > before[k].size } else { dots == 0 }
  }
}

test "the bars on a hen's card show the opinions by which she chooses" {
  set_time_limit(20m)
  var viewer = Viewer()
  id = pause_after_two_visits(edit viewer)
  tab = viewer.tab
  tap_her_back(viewer, viewer.twin.hens[id].body)
  expect tab.texts(css(".bird small.effort")) == ["10 stamps", "14 stamps"]
  expect tab.texts(css(".bird small.company")) == ["0 hens, 2 decoys", "0 hens"]
  expect bars(tab).map(part => part.round()) == [29, 71, 41, 0]

  // Two decoys are worth six stamps.
  for copying in 5..=95 by 5 {
    tab.type(css("input"), "{copying}")
    parts = [10 * (100 - copying), 6 * copying, 14 * (100 - copying), 0]
    best = max(parts[0] + parts[1], parts[2])
    for k, shown in bars(tab) {
      expect (shown - F64(parts[k] * 100) / F64(best)).abs() < 0.05
    }
  }
}

test "the card of a male who dies gives way to a notice, and not to the yearling who takes his ring" {
  set_time_limit(20m)
  tab = hurrying_with_ike_backed().tab
  wait(103s)
  expect tab.texts(css(".date")) == ["Year 6 · Winter"] and tab.texts(css(".bird h2")) == ["Ike"]
  wait(3s)
  expect tab.texts(css(".date")) == ["Year 7 · Spring dawn"]
  expect tab.texts(css(".bird h2")).is_empty()
  notice = "Ike died in the winter of year 6."
  expect tab.is_visible(notice) and not tab.is_visible("Give him three decoys")

  // After the spring, only a male who is followed has a name tag.
  wait(14s)
  expect tab.texts(css(".date")) == ["Year 7 · Winter"] and tab.count(css(".name")) == 0
  wait(4s)
  expect tab.texts(css(".date")) == ["Year 8 · Spring dawn"] and tab.is_visible(notice)
  tab.click("Back an underdog")
  expect tab.is_visible("Give him three decoys") and not tab.is_visible(notice)
}

test "a male or a hen is followed for just as long as it lives, and then its death is told" {
  set_time_limit(20m)
  (is_male, survives) = (each(true, false), each(true, false))
  var viewer = Viewer()
  viewer.pass(10)
  (tab, world) = (viewer.tab, copy viewer.twin)
  birds: List<(Bird, Body)> = if is_male {
    List.filled_by(24, id => (Bird.male(id), world.males[id].body))
  } else {
    List
      .filled_by(40, id => id)
      .filter(id => world.hens[id].presence == 1)
      .map(id => (Bird.hen(id), world.hens[id].body))
  }

  (bird, body) = birds.first_where(
    ((one, its_body)) => not its_body.is_flying() and (year_missed(one, world) is none) == survives
  ) else panic("no such bird is in sight")
  viewer.tap(body.at, height: 0.5)
  viewer.click("Hurry the years")
  missed = year_missed(bird, world) else 5
  who = if bird is :male(id) { world.males[id].identity.name } else { "She" }
  for year in 1..=4 {
    expect tab.texts(css(".date")) == ["Year {year} · Spring dawn"]
    expect (tab.count(css(".bird")) == 1) == (year < missed)
    notices: List<Text> = if year < missed {
      []
    } else {
      ["{who} died in the winter of year {missed - 1}."]
    }

    expect tab.texts(css(".notice p")) == notices
    if year < 4 { wait(17.6s) }
  }
}

test "a notice of a death stays through other business, until it's closed or the prairie goes" {
  set_time_limit(20m)
  var viewer = Viewer()
  viewer.outlive_a_hen()
  (tab, notice) = (viewer.tab, "She died in the winter of year 1.")
  viewer.click("Pause")
  viewer.tap(vec2(24, -6))
  tab.click("Gather the decoys")
  tab.click("Field notes")
  tab.click("Close")
  expect tab.is_visible(notice)

  match each(Dismissal.all) {
    :button => tab.click("Dismiss")
    :sky => viewer.tap(vec2(0, 0), height: 12)
    :switch => tab.press("w")
    :new_prairie => {
      tab.click("Field notes")
      tab.click("Start a new prairie")
      tab.click("Start afresh")
    }
  }

  expect not tab.is_visible(notice) and tab.count(css(".bird, .notice")) == 0
}
