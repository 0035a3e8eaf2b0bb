// A refused entry belongs to the city that it was typed in.
import test_tabs { BrowserTab, css, open_tab }
import ../columns { Column }
import ../entries { Setting }
import ./steps { enter, start_from }

with test_tabs

// Many of these hold the same figure in every example, so nothing else would clear them.
fn refuse_entries(tab: BrowserTab) {
  for setting in Setting.all[1..] { enter(tab, setting.label, "lots") }
  for column in Column.all[1..] { enter(tab, css("#cell-{column.name}-3"), "lots") }
  expect tab.count(css(".field-error")) == 12
}

test "a refused entry doesn't follow Undo into another city" {
  tab = open_tab("/")
  start_from(tab, "Cedar Mesa")
  enter(tab, "Old exemption: Commercial", "lots")
  tab.click("Undo")
  expect tab.value("Old exemption: Apartments") == "$0" and tab.count(css(".field-error")) == 0
}

test "however another city comes up, it looks as it would after a reload" {
  set_time_limit(120s)
  tab = open_tab("/")
  way = each("Undo", "Redo", "Undo, to the same name", "Redo, after starting again", "another tab")
  if way == "Undo, to the same name" {
    enter(tab, "Expected collection", "90")
    start_from(tab, "Alder Falls", answer: "Replace it")
  } else {
    start_from(tab, "Cedar Mesa")
  }

  if way.starts_with("Redo") { tab.click("Undo") }
  if way == "Redo, after starting again" { start_from(tab, "Alder Falls") }

  refuse_entries(tab)
  if way == "another tab" { start_from(open_tab("/"), "Port Merrin") } else { tab.click(way[..4]) }
  shown = tab.screen().cut_text("The budget").1
  tab.reload()
  expect shown is not none and shown == tab.screen().cut_text("The budget").1
}

test "within one city, a refused entry outlasts a change to another figure" {
  tab = open_tab("/")
  start_from(tab, "Cedar Mesa")
  enter(tab, "City", "Newtown")
  enter(tab, "Old exemption: Commercial", "lots")
  tab.click("Undo")
  tab.click("Redo")
  enter(open_tab("/"), "Expected collection", "90")
  expect tab.is_visible("Collected at 90%") and tab.value("Old exemption: Commercial") == "lots"
}
