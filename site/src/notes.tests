// The field notes: the Guide, the tables and the maps.
import shading { vec2 }
import test_tabs { BrowserTab, css, open_tab, wait }
import ./boxes { fits_across, windows }
import ./life/annals { Spring }
import ./life/prairie
import ./life/running { run_to, start_of }
import ./life/scenes { with_ike_backed }
import ./reading { on_map, open_notes, table_rows, wait_for }
import ./viewer { Viewer, hurrying_with_ike_backed }

with test_tabs

// Each disc is where its ring is, as judged by two of the thickets, and has an area in proportion.
fn expect_true_to_scale(tab: BrowserTab, side: Int, spring: Spring) {
  centers = tab.bounding_boxes(css(".maps figure:nth-child({side}) :is(.thicket, .disc)"))
    .map(box => vec2(F32(box.x + box.width / 2), F32(box.y + box.height / 2)))
  scale = (centers[1] - centers[0]).length() / (prairie.thickets[1] - prairie.thickets[0]).length()
  for k, tally in spring.tallies.sorted_by(tally => -tally.matings) {
    expected = centers[0] + (tally.ring - prairie.thickets[0]) * scale
    expect (centers[prairie.thickets.size + k] - expected).length() < 1
    disc = css(".maps figure:nth-child({side}) circle:nth-child({k + 1} of .disc)")
    radius = tab.attribute(disc, "r")?.to_float() else panic("a disc has no radius")
    expect (radius * radius - F64(tally.matings)).abs() < 0.01
  }
}

test "the Guide suggests clapping just after backing an underdog late, and still fits its dialog" {
  tab = open_tab("/")
  tab.resize(960, 600)
  tab.click("Field notes")
  expect tab.has_text(css(".chapter"), "Try clapping just after backing an underdog late")
  (close, frame) = (tab.bounding_box("Close"), tab.bounding_box(css(".notes")))
  expect close.y + close.height <= frame.y + frame.height
}

test "three years of backing found a tradition, which is labeled and written up" {
  set_time_limit(20m)
  var viewer = hurrying_with_ike_backed()
  tab = viewer.tab
  name = tab.texts(css(".bird h2"))[0]
  viewer.pass(47)
  expect tab.texts(css(".ground b")).has("{name}'s Ground")
  expect tab.texts(css(".label .panel small")).has("begun with decoys in year 1")

  open_notes(tab, "Years")
  years = table_rows(tab)
  [some(first), some(_), some(third)] =
    viewer.twin.annals.springs.map(spring => spring.favorite) else panic("a spring had no favorite")
  expect years[0].starts_with("3|{third.name}|")
  expect years[2..] == ["1|{name}|7|{first.matings}|Decoys"]
  tab.click("Males")
  expect table_rows(tab)[0] == "{third.name}|{third.vigor}|{third.matings}"

  tab.click("Start a new prairie")
  tab.click("Start afresh")
  expect tab.count(css(".ground")) == 0 and tab.is_visible("Year 1 · Spring dawn")
  open_notes(tab, "Years")
  expect tab.is_visible("The first spring isn't over yet.")
}

test "a spring in which no hen chose has its row in the Years table, which still sorts" {
  set_time_limit(20m)
  tab = Viewer().tab
  while not tab.is_disabled("Clap") {
    open_notes(tab, "Years")
    expect tab.is_visible("The first spring isn't over yet.")
    tab.click("Close")
    tab.click("Clap")
    wait(5s)
  }

  open_notes(tab, "Years")
  expect not tab.is_visible("The first spring isn't over yet.")
  (first, second) = ("1|Nobody||0|None", "2|Pike|13|26|None")
  expect table_rows(tab) == [first]
  tab.click("Close")

  tab.click("Hurry the years")
  wait_for(tab, "Year 2 · Summer")
  open_notes(tab, "Years")
  expect table_rows(tab) == [second, first]
  for heading in ["Year", "Favorite", "Matings"] {
    tab.click(css("th button", text: heading))
    expect table_rows(tab) == [first, second]
    tab.click(css("th button", text: heading))
    expect table_rows(tab) == [second, first]
  }

  for heading in ["Stamps a bout", "Help"] {
    tab.click(css("th button", text: heading))
    expect tab.texts(css("th[aria-sort='ascending']")) == [heading]
    expect table_rows(tab).sorted() == [first, second]
  }
}

test "the maps show any spring on both prairies, with the grounds that were remembered then" {
  set_time_limit(20m)
  tab = hurrying_with_ike_backed().tab
  wait_for(tab, "Year 5 · Summer")
  tab.press("w")
  open_notes(tab, "Maps")
  expect tab.value("Spring") == "5" and tab.is_visible("Year 5")
  expect tab.texts(css(".maps h3")) == ["Your prairie", "Without your decoys"]
  expect on_map(tab, 1, "figcaption") == ["Flint won 19 of 40 matings. Hens chose at 3 rings."]
  expect on_map(tab, 2, ".place") == ["Pike's Ground"]

  grounds: List<Text> = ["Ike's Ground", "Pike's Ground"]
  for (year, traditions) in [(4, 2), (3, 1)] {
    tab.type("Spring", "{year}")
    expect tab.texts(css(".place")) == grounds
    expect tab.texts(css(".place.tradition")) == grounds[..traditions]
    expect tab.count(css(".outline")) == 2 and tab.count(css(".outline.tradition")) == traditions
  }

  tab.type("Spring", "1")
  expect on_map(tab, 1, "text") == ["33", "6", "1", "Ike's Ground"]
  expect on_map(tab, 2, "text") == ["20", "15", "4", "1", "Milo's Ground"]
  expect tab.texts(css("figcaption")) == [
    "Ike won 33 of 40 matings. Hens chose at 3 rings.",
    "Milo won 20 of 40 matings. Hens chose at 4 rings.",
  ]

  var twins = with_ike_backed()
  run_to(edit twins, start_of(:summer))
  expect_true_to_scale(tab, 1, twins.own.annals.springs[0])
  expect_true_to_scale(tab, 2, twins.other().annals.springs[0])

  for (width, height) in windows {
    tab.resize(width, height)
    [own, other] = tab.bounding_boxes(css(".maps svg")) else panic("there are two maps")
    frame = tab.bounding_box(css(".notes"))
    expect fits_across(own, frame) and fits_across(other, frame) and not own.overlaps(other)
    expect not tab.overflows_horizontally(css(".notes, .chapter, .maps"))
    expect (own.width - other.width).abs() < 0.1 and (own.y == other.y) == (width >= 700)
    expect tab.bounding_boxes(css(".maps text")).all(words => words.height >= 10)
  }
}

test "a spring in which no hen chose has an empty map on both prairies" {
  set_time_limit(20m)
  tab = Viewer().tab
  while not tab.is_disabled("Clap") {
    tab.click("Clap")
    wait(5s)
  }

  tab.click("Hurry the years")
  wait_for(tab, "Year 2 · Summer")
  open_notes(tab, "Maps")
  for side in [1, 2] {
    expect on_map(tab, side, "figcaption") == ["Pike won 26 of 40 matings. Hens chose at 5 rings."]
  }

  expect tab.count(css(".disc")) == 10 and tab.count(css(".outline")) == 2
  tab.type("Spring", "1")
  expect tab.texts(css("figcaption")) == ["No hen chose a mate.", "No hen chose a mate."]
  expect tab.count(css(".disc, .outline, .place")) == 0
}
