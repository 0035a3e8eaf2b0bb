// What has to be readable in a window 1,280 pixels wide, without scrolling sideways.
import test_tabs { css, open_tab }
import ./steps { enter }

with test_tabs

test "long names, a large count and Moved by caps can be read in full" {
  tab = open_tab("/")
  tab.resize(1280, 800)
  enter(tab, "Group: Riverside homes", "Owner-occupied homes, north ward")
  enter(tab, "Group: Old Town homes", "Owner-occupied homes, south ward")
  enter(tab, "Properties: Shops", "1,250,000")
  expect not tab.overflows_horizontally(css(".group-name > span"))
  expect not tab.overflows_horizontally(css("[id^=cell-title], [id^=cell-count]"))
  expect not tab.overflows_horizontally(css("#burden :has(> table)"))
}
