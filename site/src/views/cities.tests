// A refused entry belongs to the city that it was typed in.
import test_tabs { css, open_tab }
import ./steps { enter }

with test_tabs

test "a refused entry doesn't follow Undo into another city" {
  tab = open_tab("/")
  tab.click("Start from")
  tab.click("Cedar Mesa")
  enter(tab, "Old exemption: Commercial", "lots")
  tab.click("Undo")
  expect tab.value("Old exemption: Apartments") == "$0" and tab.count(css(".field-error")) == 0
}
