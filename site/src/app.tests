import shading { vec2 }
import test_tabs { BrowserTab, css, open_tab, wait }
import ./boxes { area_of, fits_across, is_within, window_box, windows }
import ./life/prairie
import ./page/placing { Area }
import ./picture/camera { to_picture }
import ./reading { is_other_shown, open_notes, table_rows, wait_for }
import ./viewer { Viewer, hurrying_with_ike_backed }

with test_tabs

test "a browser without a GPU is told what it lacks" {
  expect open_tab("/").is_visible("This page needs WebGPU.")
}

test "in any window, a card leaves most of the prairie and all of the tools in view" {
  (width, height) = each((667, 340), (568, 320), (844, 360), (390, 760), (960, 600))
  tab = open_tab("/")
  tab.resize(width, height)
  tab.click("Back an underdog")
  card = tab.bounding_box(css(".bird"))
  expect card.width * card.height < 0.4 * F64(width * height)
  expect card.y >= 0 and not card.overlaps(tab.bounding_box(css(".tools")))
}

test "on an upright phone, a card hides neither the date, the headline nor a dancer" {
  set_time_limit(20m)
  var viewer = Viewer()
  viewer.resize(390, 800)
  tab = viewer.tab
  viewer.click("Back an underdog")
  wait(30s)
  expect tab.texts(css(".headline"))
    == ["Ike, a feeble dancer, is all the rage, with a little help."]
  card = tab.bounding_box(css(".bird"))
  for words in [".date", ".headline"] { expect not card.overlaps(tab.bounding_box(css(words))) }
  for site in prairie.sites {
    head = to_picture(site - vec2(0, prairie.ring_radius), height: 1.7)
    expect card.y + card.height < F64(viewer.camera.to_window(head).y)
  }

  // The longest headline doesn't push the card down.
  wait(25s)
  expect tab.has_text(css(".headline"), "Without decoys") and tab.bounding_box(css(".bird")) == card
}

test "a new prairie is started only if the viewer agrees to lose the old one" {
  set_time_limit(20m)
  tab = hurrying_with_ike_backed().tab
  wait(36s)
  open_notes(tab, "Years")
  before = tab.screen()
  expect tab.texts(css(".date")) == ["Year 3 · Spring dawn"]
  expect tab.texts(css(".tools button"))[1] == "3 of 6 decoys out"
  rows = table_rows(tab)
  expect rows.count(row => row.ends_with("|Decoys")) == 2

  for by_key in [false, true] {
    tab.click("Start a new prairie")
    expect tab.is_visible("Leave this prairie?")
    wait(5s)
    if by_key { tab.press("escape") } else { tab.click("Keep it") }
    expect tab.screen() == before and table_rows(tab) == rows
  }

  tab.click("Start a new prairie")
  tab.click("Start afresh")
  expect tab.is_visible("Year 1 · Spring dawn")
  expect tab.has_text("Gather the decoys", "0 of 6 decoys out")
  open_notes(tab, "Years")
  expect tab.is_visible("The first spring isn't over yet.")
}

// The tallest card is that of a hen who has made five visits.
fn tap_a_well_traveled_hen(edit viewer: Viewer) {
  loop {
    viewer.pass(1)
    for id, hen in viewer.twin.hens {
      if viewer.twin.season.hens[id].visits.size == 5
          and hen.presence == 1
          and viewer.sees_clearly(hen.body) {
        return viewer.tap(hen.body.at, height: 0.5)
      }
    }
  }
}

type Card = nothing | male | hen | notice

test "in any window and with any card, no panel covers another or leaves the window" {
  set_time_limit(20m)
  expect_panels_apart(each(Card.all), each(false, true), false)
}

test "no panel covers another or leaves the window with a touch screen's larger buttons, either" {
  set_time_limit(20m)
  expect_panels_apart(each(Card.all), false, true)
}

fn expect_panels_apart(card: Card, is_away: Bool, has_touch: Bool) {
  var viewer = Viewer(has_touch: has_touch)
  tab = viewer.tab
  if is_away { tab.press("w") }
  match card {
    :nothing => viewer.pass(55)
    :male => viewer.tap_a_male()
    :hen => tap_a_well_traveled_hen(edit viewer)
    :notice => viewer.outlive_a_hen()
  }

  expect tab.count(css(".bird, .notice")) == (if card == :nothing { 0 } else { 1 })
  expect is_other_shown(tab) == is_away
  for (width, height) in windows {
    tab.resize(width, height)
    expect tab.is_visible(css(".hint"))
    if height > width or height > 500 or card is :nothing | :notice {
      expect tab.is_visible(css(".date")) and tab.is_visible(css(".headline"))
    }

    panels = tab.bounding_boxes(css(".masthead, .favorites, .bird, .notice, .hint, .tools"))
    for k, panel in panels {
      expect is_within(panel, window_box(width, height))
      for other in panels[..k] { expect not panel.overlaps(other) }
    }

    // They leave room to see a dancer, and each control can be pressed.
    areas = panels.map(area_of)
    window = area_of(window_box(width, height))
    expect placing.find_room(Area { ..window, size: vec2(120, 80) }, areas, window) is not none
    tools = area_of(tab.bounding_box(css(".tools")))
    for control in tab.bounding_boxes(css(".tools button")) {
      expect control.width >= 32 and control.height >= 32 and tools.contains(area_of(control))
    }

    expect tools.contains(area_of(tab.bounding_box(css("input"))))
    if card != :nothing {
      expect area_of(tab.bounding_box(css(".bird, .notice")))
        .contains(area_of(tab.bounding_box(css(".close"))))
    }
  }
}

fn expect_whole_table(tab: BrowserTab, chapter: Str, headings: [Text]) {
  tab.click(chapter)
  expect tab.texts(css("th")).filter(heading => not heading.is_empty()) == headings
  frame = tab.bounding_box(css(".notes"))
  for heading in headings {
    tab.click(css("th button", text: heading))
    for cell in tab.bounding_boxes(css("th, td")) { expect fits_across(cell, frame) }
    expect not tab.overflows_horizontally(css(".notes, .rows, th *, td"))
    cells = tab.bounding_boxes(css("th"))
    for k, words in tab.bounding_boxes(css("th button > span:first-child")) {
      expect fits_across(words, cells[k])
    }
  }
}

test "in any window, no column of either table is cut off, even the one that it's sorted by" {
  set_time_limit(20m)
  tab = hurrying_with_ike_backed().tab
  wait(65s)
  tab.click("Field notes")
  for (width, height) in windows {
    tab.resize(width, height)
    expect_whole_table(tab, "Years", ["Year", "Favorite", "Stamps a bout", "Matings", "Help"])
    expect_whole_table(tab, "Males", ["Male", "Stamps a bout", "Matings"])
  }
}

test "nothing that a person presses makes the page panic" {
  set_time_limit(5m)
  simulate(only: [], () => open_tab("/").run_random_steps(30))
}

test "\"Clap\" can be pressed in any window, with a card open" {
  set_time_limit(20m)
  tab = Viewer().tab
  tab.click("Back an underdog")
  for (width, height) in windows {
    tab.resize(width, height)
    while tab.texts(css(".bird dd"))[3] == "0 hens, 3 decoys" { wait(250ms) }
    button = tab.bounding_box("Clap")
    expect button.width >= 24 and button.height >= 24
    expect fits_across(button, tab.bounding_box(css(".tools")))
    tab.click("Clap")
    expect tab.texts(css(".bird dd"))[3] == "0 hens, 3 decoys"
  }
}

test "after two springs of decoys, Ike's Ground outlives him" {
  set_time_limit(20m)
  tab = hurrying_with_ike_backed().tab
  wait_for(tab, "Year 2 · Summer")
  tab.click("Gather the decoys")
  wait_for(tab, "Year 8 · Autumn")
  expect tab.texts(css(".notice p")) == ["Ike died in the winter of year 6."]
  expect tab.texts(css(".headline"))
    == ["Ike's Ground is a tradition, begun with decoys in year 1."]
  open_notes(tab, "Years")
  expect table_rows(tab).reversed() == [
    "1|Ike|7|33|Decoys",
    "2|Ike|7|21|Decoys",
    "3|Harlan|13|26|None",
    "4|Harlan|13|26|None",
    "5|Silas|12|17|None",
    "6|Wilbur|11|16|None",
    "7|Hiram|11|15|None",
    "8|Dusty|12|22|None",
  ]
}

test "a new prairie keeps only the hurry, and doesn't bring back the opening hint" {
  tab = open_tab("/")
  expect tab.count(css(".hint")) == 1
  tab.click("Back an underdog")
  tab.type(css("input"), "85")
  for button in ["Hurry the years", "Pause", "Field notes", "Start a new prairie", "Start afresh"] {
    tab.click(button)
  }

  expect tab.attribute("Pause", "aria-pressed") == "false"
  expect tab.attribute("Hurry the years", "aria-pressed") == "true"
  expect tab.texts(css("output")) == ["50%"] and tab.count(css(".bird, .notice, .hint")) == 0
  expect tab.has_text("Gather the decoys", "0 of 6 decoys out")
}

test "the prairie waits while the browser's tab is hidden" {
  set_time_limit(20m)
  tab = Viewer().tab
  wait(1s)
  tab.hide()
  wait(5m)
  tab.show()
  wait(1s)
  expect tab.texts(css(".date")) == ["Year 1 · Spring dawn"]
  expect tab.is_visible("0 of 40 hens have chosen")
  wait_for(tab, "Year 1 · Summer")
  expect tab.texts(css(".headline"))
    == ["Milo, an ordinary dancer, won 20 of this spring's 40 matings."]
}

test "with a touch screen, the panels stay apart in the least windows that have each layout" {
  set_time_limit(20m)
  tab = Viewer(has_touch: true).tab
  tab.tap("Back an underdog")
  for (width, height) in [(501, 320), (501, 501), (861, 501), (921, 501)] {
    tab.resize(width, height)
    expect tab.is_visible(css(".bird"))
    panels = tab.bounding_boxes(css(".panels > *"))
    for k, panel in panels {
      expect is_within(panel, window_box(width, height))
      for other in panels[..k] { expect not panel.overlaps(other) }
    }
  }
}
