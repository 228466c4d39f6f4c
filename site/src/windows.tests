// What the panels leave in view in small windows, with a mouse and with a finger.
import shading { Vec2, vec2 }
import test_tabs { BoundingBox, BrowserTab, css }
import ./boxes { area_of, is_within, windows }
import ./life/prairie
import ./page/outlines
import ./page/placing { Area }
import ./picture/camera { bottom, half_width, to_ground }
import ./viewer { Viewer, is_decoy_blue }

with test_tabs

const ike = 13

fn panels(tab: BrowserTab) -> List<BoundingBox> { tab.bounding_boxes(css(".panels > *")) }

fn is_clear(box: BoundingBox, viewer: Viewer, covers: [BoundingBox]) -> Bool {
  is_within(box, viewer.window()) and not covers.any(panel => panel.overlaps(box))
}

// Nobody has a name over him at first, so it takes a few seconds to learn where the picture is.
fn expect_most_dancers_clear(edit viewer: Viewer) {
  (covers, dancers) = (panels(viewer.tab), viewer.twin.males.filter(male => male.is_dancing()))
  while viewer.tab.count(css(".name")) == 0 { viewer.pass(2) }
  viewer.find_picture()
  boxes = dancers.map(male => viewer.male_box(male))
  across = boxes.count(box => -box.width < box.x < viewer.window().width)
  expect boxes.count(box => is_clear(box, viewer, covers)) * 2 > across > 10
}

test "on a small phone, most of the dancers are clear, and Cyrus can be dragged up and tapped" {
  set_time_limit(20m)
  var viewer = Viewer(360, 640, has_touch: true)
  expect_most_dancers_clear(edit viewer)
  viewer.click("Pause")
  cyrus = viewer.twin.males[19]
  before = viewer.pixel(cyrus.body.at)
  viewer.drag(vec2(180, 300), vec2(0, -60))
  viewer.find_picture()
  expect viewer.pixel(cyrus.body.at).y < before.y - 30
  expect is_clear(viewer.male_box(cyrus), viewer, panels(viewer.tab))
  viewer.tap(cyrus.body.at, height: 0.5)
  expect viewer.tab.texts(css(".bird h2")) == ["Cyrus"]
}

fn expect_clear_with_decoys(edit viewer: Viewer, id: Int) {
  viewer.find_picture()
  covers = panels(viewer.tab)
  expect is_clear(viewer.male_box(viewer.twin.males[id]), viewer, covers)
  for decoy in viewer.twin.decoys.all {
    expect is_clear(viewer.decoy_box(decoy.at), viewer, covers)
  }
}

// The picture bears out where the decoys are, and the card scrolls past each of its rows.
fn expect_decoys_and_card_seen(edit viewer: Viewer) {
  viewer.look()
  for decoy in viewer.twin.decoys.all {
    expect viewer.colors(decoy.at, 0.45, 0.5).any(is_decoy_blue)
  }

  (tab, card) = (viewer.tab, viewer.tab.bounding_box(css(".bird")))
  var unread = List.filled_by(tab.count(css(".bird :is(h2, p, dd, dl + button)")), k => k)
  for _ in 0..8 {
    rows = tab.bounding_boxes(css(".bird :is(h2, p, dd, dl + button)"))
    unread.retain(k => not is_within(rows[k], card))
    if unread.is_empty() { return }
    tab.scroll_by(css(".bird"), 0, card.height / 2)
  }

  expect unread == []
}

fn expect_backing_seen(edit viewer: Viewer) {
  viewer.click("Back an underdog")
  expect_clear_with_decoys(edit viewer, ike)
  viewer.pass(6)
  expect_clear_with_decoys(edit viewer, ike)
  expect_decoys_and_card_seen(edit viewer)
}

test "a backed underdog and his decoys are under no panel, and his card can be read" {
  set_time_limit(20m)
  (width, height) = each((700, 600), (700, 501), (360, 640), (320, 568), (320, 480))
  var viewer = Viewer(width, height, has_touch: each(false, true))
  expect_backing_seen(edit viewer)
}

test "a followed male stays clear of the panels when the phone is turned, and turned back" {
  set_time_limit(20m)
  var viewer = Viewer(390, 800, has_touch: true)
  viewer.click("Back an underdog")
  for (width, height) in [(800, 390), (390, 800)] {
    viewer.resize(width, height)
    expect_clear_with_decoys(edit viewer, ike)
    viewer.pass(6)
    expect_clear_with_decoys(edit viewer, ike)
    expect_decoys_and_card_seen(edit viewer)
  }
}

// Returns the pixel that the middle of the prairie ends up at.
fn farthest(edit viewer: Viewer, way: F32) -> Vec2 {
  viewer.drag_to_end(vec2(way, way))
  viewer.find_picture()
  viewer.pixel(vec2(0, 0))
}

// Drags the picture as far as it will go each way. Somewhere between, each ring has to be clear.
fn expect_any_ring_can_be_cleared(edit viewer: Viewer) {
  least = farthest(edit viewer, -1)
  most = farthest(edit viewer, 1)
  whole = area_of(viewer.window())
  outside = [vec2(-1, 0), vec2(1, 0), vec2(0, -1), vec2(0, 1)].map(side => Area {
    center: whole.center + side * (whole.size / 2 + 5000),
    size: vec2(10000, 10000),
  })

  taken = panels(viewer.tab).map(area_of) + outside
  for site in prairie.sites {
    ring = outlines.around_dancer(site, viewer.camera)
    from_origin = ring.center - viewer.camera.to_window(vec2(0, 0))
    reach = Area { center: (least + most) / 2 + from_origin, size: most - least + ring.size * 1.1 }
    expect placing.find_room(Area { ..ring, center: reach.center }, taken, reach) is not none
  }
}

test "in any window, most dancers start clear, a drag clears any, and so does backing him" {
  set_time_limit(20m)
  (width, height) = each(windows)
  var viewer = Viewer(width, height, has_touch: each(false, true))
  expect_most_dancers_clear(edit viewer)
  expect_any_ring_can_be_cleared(edit viewer)

  id = viewer.twin.underdog()
  viewer.press("u")
  expect_clear_with_decoys(edit viewer, id)
  expect_any_ring_can_be_cleared(edit viewer)
}

test "the grass goes on where the picture is dragged out from under the panels" {
  set_time_limit(20m)
  var viewer = Viewer(844, 360)
  viewer.click("Back an underdog")
  viewer.drag_to_end(vec2(1, -1))
  viewer.find_picture()
  viewer.look()

  // Bare soil is smooth, and blades aren't.
  for place in [vec2(-half_width - 8, 5), vec2(0, bottom + 4)] {
    greens = viewer.colors(to_ground(place), 0, 2).map(color => color.g).sorted()
    expect greens[6] > greens[0] + 15
  }
}
