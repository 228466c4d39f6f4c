// How the page fits small windows, and what its panels leave in view, with a mouse or a finger.
import shading { Vec2, vec2 }
import test_tabs { BoundingBox, BrowserTab, css, open_tab, wait }
import ./boxes { area_of, fits_across, is_within, window_box, windows }
import ./life/prairie
import ./page/outlines
import ./page/placing { Area }
import ./picture/camera { bottom, half_width, to_ground, to_picture }
import ./reading { is_other_shown }
import ./viewer { Viewer, hurrying_with_ike_backed, is_decoy_blue }

with test_tabs

const ike = 13

fn panels(tab: BrowserTab) -> List<BoundingBox> { tab.bounding_boxes(css(".panels > *")) }

fn is_clear(box: BoundingBox, viewer: Viewer, covers: [BoundingBox]) -> Bool {
  is_within(box, viewer.window()) and not covers.any(panel => panel.overlaps(box))
}

// Nobody has a name over him at first, so it takes a few seconds to learn where the picture is.
fn expect_most_dancers_clear(edit viewer: Viewer) {
  (covers, dancers) = (panels(viewer.tab), viewer.twin.males.filter(male => male.is_dancing()))
  while viewer.tab.count(css(".name")) == 0 { viewer.pass(2) }
  viewer.find_picture()
  boxes = dancers.map(male => viewer.male_box(male))
  across = boxes.count(box => -box.width < box.x < viewer.window().width)
  expect boxes.count(box => is_clear(box, viewer, covers)) * 2 > across > 10
}

fn expect_clear_with_decoys(edit viewer: Viewer, id: Int) {
  viewer.find_picture()
  covers = panels(viewer.tab)
  expect is_clear(viewer.male_box(viewer.twin.males[id]), viewer, covers)
  for decoy in viewer.twin.decoys.all {
    expect is_clear(viewer.decoy_box(decoy.at), viewer, covers)
  }
}

// The picture bears out where the decoys are, and the card scrolls past each of its rows.
fn expect_decoys_and_card_seen(edit viewer: Viewer) {
  viewer.look()
  for decoy in viewer.twin.decoys.all {
    expect viewer.colors(decoy.at, 0.45, 0.5).any(is_decoy_blue)
  }

  (tab, card) = (viewer.tab, viewer.tab.bounding_box(css(".bird")))
  var unread = List.filled_by(tab.count(css(".bird :is(h2, p, dd, dl + button)")), k => k)
  for _ in 0..8 {
    rows = tab.bounding_boxes(css(".bird :is(h2, p, dd, dl + button)"))
    unread.retain(k => not is_within(rows[k], card))
    if unread.is_empty() { return }
    tab.scroll_by(css(".bird"), 0, card.height / 2)
  }

  expect unread == []
}

fn expect_backing_seen(edit viewer: Viewer) {
  viewer.click("Back an underdog")
  expect_clear_with_decoys(edit viewer, ike)
  viewer.pass(6)
  expect_clear_with_decoys(edit viewer, ike)
  expect_decoys_and_card_seen(edit viewer)
}

// Returns the pixel that the middle of the prairie ends up at.
fn farthest(edit viewer: Viewer, way: F32) -> Vec2 {
  viewer.drag_to_end(vec2(way, way))
  viewer.find_picture()
  viewer.pixel(vec2(0, 0))
}

// Drags the picture as far as it will go each way. Somewhere between, each ring has to be clear.
fn expect_any_ring_can_be_cleared(edit viewer: Viewer) {
  least = farthest(edit viewer, -1)
  most = farthest(edit viewer, 1)
  whole = area_of(viewer.window())
  outside = [vec2(-1, 0), vec2(1, 0), vec2(0, -1), vec2(0, 1)].map(side => Area {
    center: whole.center + side * (whole.size / 2 + 5000),
    size: vec2(10000, 10000),
  })

  taken = panels(viewer.tab).map(area_of) + outside
  for site in prairie.sites {
    ring = outlines.around_dancer(site, viewer.camera)
    from_origin = ring.center - viewer.camera.to_window(vec2(0, 0))
    reach = Area { center: (least + most) / 2 + from_origin, size: most - least + ring.size * 1.1 }
    expect placing.find_room(Area { ..ring, center: reach.center }, taken, reach) is not none
  }
}

type Card = nothing | male | hen | notice

// The tallest card is that of a hen who has made five visits.
fn tap_a_well_traveled_hen(edit viewer: Viewer) {
  loop {
    viewer.pass(1)
    for id, hen in viewer.twin.hens {
      if viewer.twin.season.hens[id].visits.size == 5
          and hen.presence == 1
          and viewer.sees_clearly(hen.body) {
        return viewer.tap(hen.body.at, height: 0.5)
      }
    }
  }
}

fn expect_panels_apart(card: Card, is_away: Bool, has_touch: Bool) {
  var viewer = Viewer(has_touch: has_touch)
  tab = viewer.tab
  if is_away { tab.press("w") }
  match card {
    :nothing => viewer.pass(55)
    :male => viewer.tap_a_male()
    :hen => tap_a_well_traveled_hen(edit viewer)
    :notice => viewer.outlive_a_hen()
  }

  expect tab.count(css(".bird, .notice")) == (if card == :nothing { 0 } else { 1 })
  expect is_other_shown(tab) == is_away
  for (width, height) in windows {
    tab.resize(width, height)
    expect tab.is_visible(css(".hint"))
    if height > width or height > 500 or card is :nothing | :notice {
      expect tab.is_visible(css(".date")) and tab.is_visible(css(".headline"))
    }

    panels = tab.bounding_boxes(css(".masthead, .favorites, .bird, .notice, .hint, .tools"))
    for k, panel in panels {
      expect is_within(panel, window_box(width, height))
      for other in panels[..k] { expect not panel.overlaps(other) }
    }

    // They leave room to see a dancer, and each control can be pressed.
    areas = panels.map(area_of)
    window = area_of(window_box(width, height))
    expect placing.find_room(Area { ..window, size: vec2(120, 80) }, areas, window) is not none
    tools = area_of(tab.bounding_box(css(".tools")))
    for control in tab.bounding_boxes(css(".tools button")) {
      expect control.width >= 32 and control.height >= 32 and tools.contains(area_of(control))
    }

    expect tools.contains(area_of(tab.bounding_box(css("input"))))
    if card != :nothing {
      expect area_of(tab.bounding_box(css(".bird, .notice")))
        .contains(area_of(tab.bounding_box(css(".close"))))
    }
  }
}

fn expect_whole_table(tab: BrowserTab, chapter: Str, headings: [Text]) {
  tab.click(chapter)
  expect tab.texts(css("th")).filter(heading => not heading.is_empty()) == headings
  frame = tab.bounding_box(css(".notes"))
  for heading in headings {
    tab.click(css("th button", text: heading))
    for cell in tab.bounding_boxes(css("th, td")) { expect fits_across(cell, frame) }
    expect not tab.overflows_horizontally(css(".notes, .rows, th *, td"))
    cells = tab.bounding_boxes(css("th"))
    for k, words in tab.bounding_boxes(css("th button > span:first-child")) {
      expect fits_across(words, cells[k])
    }
  }
}

test "on a small phone, most of the dancers are clear, and Cyrus can be dragged up and tapped" {
  set_time_limit(20m)
  var viewer = Viewer(360, 640, has_touch: true)
  expect_most_dancers_clear(edit viewer)
  viewer.click("Pause")
  cyrus = viewer.twin.males[19]
  before = viewer.pixel(cyrus.body.at)
  viewer.drag(vec2(180, 300), vec2(0, -60))
  viewer.find_picture()
  expect viewer.pixel(cyrus.body.at).y < before.y - 30
  expect is_clear(viewer.male_box(cyrus), viewer, panels(viewer.tab))
  viewer.tap(cyrus.body.at, height: 0.5)
  expect viewer.tab.texts(css(".bird h2")) == ["Cyrus"]
}

test "a backed underdog and his decoys are under no panel, and his card can be read" {
  set_time_limit(20m)
  (width, height) = each((700, 600), (700, 501), (360, 640), (320, 568), (320, 480))
  var viewer = Viewer(width, height, has_touch: each(false, true))
  expect_backing_seen(edit viewer)
}

test "a followed male stays clear of the panels when the phone is turned, and turned back" {
  set_time_limit(20m)
  var viewer = Viewer(390, 800, has_touch: true)
  viewer.click("Back an underdog")
  for (width, height) in [(800, 390), (390, 800)] {
    viewer.resize(width, height)
    expect_clear_with_decoys(edit viewer, ike)
    viewer.pass(6)
    expect_clear_with_decoys(edit viewer, ike)
    expect_decoys_and_card_seen(edit viewer)
  }
}

test "in any window, most dancers start clear, a drag clears any, and so does backing him" {
  set_time_limit(20m)
  (width, height) = each(windows)
  var viewer = Viewer(width, height, has_touch: each(false, true))
  expect_most_dancers_clear(edit viewer)
  expect_any_ring_can_be_cleared(edit viewer)

  id = viewer.twin.underdog()
  viewer.press("u")
  expect_clear_with_decoys(edit viewer, id)
  expect_any_ring_can_be_cleared(edit viewer)
}

test "the grass goes on where the picture is dragged out from under the panels" {
  set_time_limit(20m)
  var viewer = Viewer(844, 360)
  viewer.click("Back an underdog")
  viewer.drag_to_end(vec2(1, -1))
  viewer.find_picture()
  viewer.look()

  // Bare soil is smooth, and blades aren't.
  for place in [vec2(-half_width - 8, 5), vec2(0, bottom + 4)] {
    greens = viewer.colors(to_ground(place), 0, 2).map(color => color.g).sorted()
    expect greens[6] > greens[0] + 15
  }
}

test "in any window, a card leaves most of the prairie and all of the tools in view" {
  (width, height) = each((667, 340), (568, 320), (844, 360), (390, 760), (960, 600))
  tab = open_tab("/")
  tab.resize(width, height)
  tab.click("Back an underdog")
  card = tab.bounding_box(css(".bird"))
  expect card.width * card.height < 0.4 * F64(width * height)
  expect card.y >= 0 and not card.overlaps(tab.bounding_box(css(".tools")))
}

test "on an upright phone, a card hides neither the date, the headline nor a dancer" {
  set_time_limit(20m)
  var viewer = Viewer()
  viewer.resize(390, 800)
  tab = viewer.tab
  viewer.click("Back an underdog")
  wait(30s)
  expect tab.texts(css(".headline"))
    == ["Ike, a feeble dancer, is all the rage, with a little help."]
  card = tab.bounding_box(css(".bird"))
  for words in [".date", ".headline"] { expect not card.overlaps(tab.bounding_box(css(words))) }
  for site in prairie.sites {
    head = to_picture(site - vec2(0, prairie.ring_radius), height: 1.7)
    expect card.y + card.height < F64(viewer.camera.to_window(head).y)
  }

  // The longest headline doesn't push the card down.
  wait(25s)
  expect tab.has_text(css(".headline"), "Without decoys") and tab.bounding_box(css(".bird")) == card
}

test "in any window and with any card, no panel covers another or leaves the window" {
  set_time_limit(20m)
  expect_panels_apart(each(Card.all), each(false, true), false)
}

test "no panel covers another or leaves the window with a touch screen's larger buttons, either" {
  set_time_limit(20m)
  expect_panels_apart(each(Card.all), false, true)
}

test "with a touch screen, the panels stay apart in the least windows that have each layout" {
  set_time_limit(20m)
  tab = Viewer(has_touch: true).tab
  tab.tap("Back an underdog")
  for (width, height) in [(501, 320), (501, 501), (861, 501), (921, 501)] {
    tab.resize(width, height)
    expect tab.is_visible(css(".bird"))
    panels = tab.bounding_boxes(css(".panels > *"))
    for k, panel in panels {
      expect is_within(panel, window_box(width, height))
      for other in panels[..k] { expect not panel.overlaps(other) }
    }
  }
}

test "\"Clap\" can be pressed in any window, with a card open" {
  set_time_limit(20m)
  tab = Viewer().tab
  tab.click("Back an underdog")
  for (width, height) in windows {
    tab.resize(width, height)
    while tab.texts(css(".bird dd"))[3] == "0 hens, 3 decoys" { wait(250ms) }
    button = tab.bounding_box("Clap")
    expect button.width >= 24 and button.height >= 24
    expect fits_across(button, tab.bounding_box(css(".tools")))
    tab.click("Clap")
    expect tab.texts(css(".bird dd"))[3] == "0 hens, 3 decoys"
  }
}

test "in any window, no column of either table is cut off, even the one that it's sorted by" {
  set_time_limit(20m)
  tab = hurrying_with_ike_backed().tab
  wait(65s)
  tab.click("Field notes")
  for (width, height) in windows {
    tab.resize(width, height)
    expect_whole_table(tab, "Years", ["Year", "Favorite", "Stamps a bout", "Matings", "Help"])
    expect_whole_table(tab, "Males", ["Male", "Stamps a bout", "Matings"])
  }
}
