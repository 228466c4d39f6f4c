// The page as a whole: opening it, leaving it running, and starting afresh. Each other subject has
// its own file of tests beside this one.
import test_tabs { css, open_tab, wait }
import ./reading { open_notes, table_rows, wait_for }
import ./viewer { Viewer, hurrying_with_ike_backed }

with test_tabs

test "a browser without a GPU is told what it lacks" {
  expect open_tab("/").is_visible("This page needs WebGPU.")
}

test "the example in README.md gives its rows, however slowly the reader clicks" {
  set_time_limit(20m)
  (tab, delay) = (Viewer().tab, each(0s, 1s, 10s))
  for button in ["Back an underdog", "Hurry the years"] {
    wait(delay)
    tab.click(button)
  }

  wait_for(tab, "Year 4 · Spring dawn")
  for button in ["Without decoys", "Field notes", "Years"] {
    wait(delay)
    tab.click(button)
  }

  rows = table_rows(tab)
  expect rows[rows.size - 3..] == ["3|Pike|13|32|None", "2|Pike|13|35|None", "1|Milo|11|20|None"]
}

test "a new prairie is started only if the viewer agrees to lose the old one" {
  set_time_limit(20m)
  tab = hurrying_with_ike_backed().tab
  wait(36s)
  open_notes(tab, "Years")
  before = tab.screen()
  expect tab.texts(css(".date")) == ["Year 3 · Spring dawn"]
  expect tab.texts(css(".tools button"))[1] == "3 of 6 decoys out"
  rows = table_rows(tab)
  expect rows.count(row => row.ends_with("|Decoys")) == 2

  for by_key in [false, true] {
    tab.click("Start a new prairie")
    expect tab.is_visible("Leave this prairie?")
    wait(5s)
    if by_key { tab.press("escape") } else { tab.click("Keep it") }
    expect tab.screen() == before and table_rows(tab) == rows
  }

  tab.click("Start a new prairie")
  tab.click("Start afresh")
  expect tab.is_visible("Year 1 · Spring dawn")
  expect tab.has_text("Gather the decoys", "0 of 6 decoys out")
  open_notes(tab, "Years")
  expect tab.is_visible("The first spring isn't over yet.")
}

test "nothing that a person presses makes the page panic" {
  set_time_limit(5m)
  simulate(only: [], () => open_tab("/").run_random_steps(30))
}

test "after two springs of decoys, Ike's Ground outlives him" {
  set_time_limit(20m)
  tab = hurrying_with_ike_backed().tab
  wait_for(tab, "Year 2 · Summer")
  tab.click("Gather the decoys")
  wait_for(tab, "Year 8 · Autumn")
  expect tab.texts(css(".notice p")) == ["Ike died in the winter of year 6."]
  expect tab.texts(css(".headline"))
    == ["Ike's Ground is a tradition, begun with decoys in year 1."]
  open_notes(tab, "Years")
  expect table_rows(tab).reversed() == [
    "1|Ike|7|33|Decoys",
    "2|Ike|7|21|Decoys",
    "3|Harlan|13|26|None",
    "4|Harlan|13|26|None",
    "5|Silas|12|17|None",
    "6|Wilbur|11|16|None",
    "7|Hiram|11|15|None",
    "8|Dusty|12|22|None",
  ]
}

test "a new prairie keeps only the hurry, and doesn't bring back the opening hint" {
  tab = open_tab("/")
  expect tab.count(css(".hint")) == 1
  tab.click("Back an underdog")
  tab.type(css("input"), "85")
  for button in ["Hurry the years", "Pause", "Field notes", "Start a new prairie", "Start afresh"] {
    tab.click(button)
  }

  expect tab.attribute("Pause", "aria-pressed") == "false"
  expect tab.attribute("Hurry the years", "aria-pressed") == "true"
  expect tab.texts(css("output")) == ["50%"] and tab.count(css(".bird, .notice, .hint")) == 0
  expect tab.has_text("Gather the decoys", "0 of 6 decoys out")
}

test "the prairie waits while the browser's tab is hidden" {
  set_time_limit(20m)
  tab = Viewer().tab
  wait(1s)
  tab.hide()
  wait(5m)
  tab.show()
  wait(1s)
  expect tab.texts(css(".date")) == ["Year 1 · Spring dawn"]
  expect tab.is_visible("0 of 40 hens have chosen")
  wait_for(tab, "Year 1 · Summer")
  expect tab.texts(css(".headline"))
    == ["Milo, an ordinary dancer, won 20 of this spring's 40 matings."]
}
