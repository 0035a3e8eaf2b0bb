// The ways in which an analyst's work could be lost.
import json
import test_tabs { css, open_blank_tab }
import ./fixtures { town }
import ./views/steps { open_budget }

with test_tabs

test "the browser asks before a reload drops a figure that's been typed" {
  tab = open_budget(town())
  tab.type("Revenue needed", "300k")
  tab.reload()
  expect tab.browser_messages() == ["Leave site?"]
}

test "the browser asks before leaving just when the fields would come back different" {
  set_time_limit(120s)
  tab = open_budget(town())
  label = each("Revenue needed", "Last bill: Homes")
  match each("typed", "entered", "refused", "given up", "retyped", "unsaved", "saved later") {
    "typed" => tab.type(label, "1,234")
    "entered" => steps.enter(tab, label, "1,234")
    "refused" => steps.enter(tab, label, "lots")
    "given up" => {
      tab.type(label, "1,234")
      tab.press("escape")
    }
    "retyped" => tab.type(label, tab.value(label))
    "unsaved" => {
      tab.set_storage_full(true)
      steps.enter(tab, label, "1,234,567")
    }
    else => {
      tab.set_storage_full(true)
      steps.enter(tab, label, "1,234,567")
      tab.set_storage_full(false)
      steps.enter(tab, "City", "Newtown")
    }
  }

  before = tab.value(label)
  tab.reload()
  expect tab.browser_messages().size == if tab.value(label) == before { 0 } else { 1 }
}

test "a link within the page asks nothing, and keeps a refused entry" {
  tab = open_budget(town())
  steps.enter(tab, "Revenue needed", "lots")
  tab.click("Edit the groups")
  expect tab.browser_messages().is_empty() and tab.value("Revenue needed") == "lots"
}

test "whatever was saved, it's shown, or else it's owned up to and outlasts the next entry" {
  whole = json.encode(town())
  text: Text = each(
    whole,
    whole.first_bytes(whole.size / 2),
    whole.replace("per_thousand", "per_million"),
    whole.replace(`"count":100`, `"count":0`),
    whole.replace(`"target"`, `"goal"`),
    "null",
  )
  tab = open_blank_tab()
  tab.store(:local, "budget", text)
  tab.visit("/")
  is_shown = tab.value("City") == "Testbury"
  expect is_shown == (text == whole) and tab.is_visible(css("#unreadable")) == not is_shown

  steps.enter(tab, "City", "Newtown")
  expect is_shown or tab.stored(:local, "budget.unread") == text
  expect not tab.is_visible(css("#unreadable"))
}
