// Clicks that come straight after an entry, with no Enter between.
import json
import test_tabs { css, open_blank_tab, open_tab, wait }
import ../fixtures { town }
import ./steps { click_slowly }

with test_tabs

test "the climb starts straight after an entry" {
  (label, text, shown) =
    each(("Last year’s rate", "10", "10.000"), ("Revenue needed", "500b", "$500,000,000,000"))
  tab = open_tab("/")
  tab.type(label, text)
  click_slowly(tab, "Climb from zero")
  expect tab.value(label) == shown and tab.is_visible("Stop")
}

// What the page shows after an entry and then a click, and what has the focus.
fn outcome(width: Int, label: Str, text: Str, control: Str, is_entered: Bool) -> Text {
  tab = open_blank_tab(browser: if is_entered { "patient" } else { "hasty" })
  tab.store(:local, "budget", json.encode(town()))
  tab.resize(width, 3600)
  tab.set_frame_rate(4)
  tab.visit("/")

  tab.type(label, text)
  if is_entered { tab.press("enter") }
  click_slowly(tab, control)
  wait(1s)
  "{tab.screen()} {tab.is_focused(label)} {tab.texts(css(":is(a, button):focus"))}"
}

fn expect_as_after_enter(width: Int, label: Str, text: Str, control: Str) {
  expect outcome(width, label, text, control, false) == outcome(width, label, text, control, true)
}

// This entry adds a line to the headline, and changes the chart's scale.
test "any control does the same straight after an entry as it does after Enter" {
  set_time_limit(180s)
  control: Text = each(
    "Undo",
    "Start from",
    "Climb from zero",
    css(".plot"),
    "Try a rate",
    css("[role=tab]:last-of-type"),
    css("#burden th button", text: "Change"),
    "Cap: Shops",
    "Remove Shops",
    "Add a group",
  )
  expect_as_after_enter(1280, "Revenue needed", "500b", control)
}

test "a control works straight after a refused entry, whose reason moves the rest of the page" {
  set_time_limit(180s)
  (width, control) = each(
    (1280, "Edit the groups"),
    (1280, css("nav a", text: "Sample bills")),
    (1280, css("aside label", showing: "Highest rate allowed")),
    (390, "Climb from zero"),
  )
  expect_as_after_enter(width, "Revenue needed", "lots", control)
}

test "a tap works straight after an entry" {
  tab = open_tab("/")
  tab.type("Revenue needed", "500b")
  tab.tap("Climb from zero")
  expect tab.is_visible("Shortfall") and tab.is_visible("Stop")
}

test "Stop doesn't start the climb again after an entry has ended it" {
  tab = open_tab("/")
  tab.set_frame_rate(4)
  tab.click("Climb from zero")
  tab.type("City", "Newtown")
  click_slowly(tab, "Stop")
  expect tab.has_text(css(".answer"), "Newtown") and tab.is_visible("Climb from zero")
}

test "a press that's dragged off its button does nothing, and doesn't lose the entry" {
  tab = open_tab("/")
  tab.type("City", "Newtown")
  tab.point_at("Climb from zero", 8.0, 8.0)
  tab.pointer_down()
  tab.point_at("Climb from zero", 8.0, -60.0)
  tab.pointer_up()
  tab.focus("Revenue needed")
  expect tab.has_text(css(".answer"), "Newtown") and tab.is_visible("Climb from zero")
}
