// The ways in which an analyst's work could be lost.
import test_tabs
import ./fixtures { town }
import ./views/steps { open_budget }

with test_tabs

test "the browser asks before a reload drops a figure that's been typed" {
  tab = open_budget(town())
  tab.type("Revenue needed", "300k")
  tab.reload()
  expect tab.browser_messages() == ["Leave site?"]
}
