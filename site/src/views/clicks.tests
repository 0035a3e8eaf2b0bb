// Clicks that come straight after an entry, with no Enter between.
import test_tabs { open_tab }
import ./steps { click_slowly }

with test_tabs

test "the climb starts straight after an entry" {
  (label, text, shown) =
    each(("Last year’s rate", "10", "10.000"), ("Revenue needed", "500b", "$500,000,000,000"))
  tab = open_tab("/")
  tab.type(label, text)
  click_slowly(tab, "Climb from zero")
  expect tab.value(label) == shown and tab.is_visible("Stop")
}
