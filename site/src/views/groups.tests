import test_tabs { css, open_tab }
import ../entries { Setting }
import ../examples { Example }
import ../fixtures { town }
import ./readings { group_names, rates }
import ./steps { click_slowly, enter, open_budget, start_from }

with test_tabs

test "a group's row shows what was entered for it" {
  tab = open_budget(town())
  expect Column.all.map(column => tab.value("{column.label}: Homes"))
    == ["Homes", "100", "$200,000", "$300,000", "$20,000", "$30,000", "5%", ""]
  expect tab.attribute("Last bill: Homes", "placeholder") == "$1,800.00"
}

test "a city is entered from nothing" {
  tab = open_budget(examples.budget(:blank))
  expect tab.is_visible("Having nothing to tax leaves Your city $1,000,000 short.")
  tab.click("Add a group")
  expect tab.is_focused("Group: Group 1")

  enter(tab, "Group: Group 1", "Farms")
  enter(tab, "Properties: Farms", "1,000")
  enter(tab, "Old value: Farms", "100k")
  enter(tab, "New value: Farms", "150k")
  enter(tab, "Old exemption: Farms", "10k")
  enter(tab, "New exemption: Farms", "25k")
  expect rates(tab) == ["8.000", "7.200", "10.000"]

  enter(tab, "Cap: Farms", "10")
  expect tab.is_visible("The caps leave Your city $10,000 short.")
  enter(tab, "Last bill: Farms", "800")
  expect tab.is_visible("The caps leave Your city $120,000 short.")
  enter(tab, "Cap: Farms", "")
  expect rates(tab) == ["8.000", "6.400", "10.000"]
}

test "removing a group takes its mistake with it, and a double click removes only one" {
  tab = open_budget(town())
  enter(tab, "New value: Homes", "60b")
  expect tab.is_visible("A group can’t total over $5 trillion. Still using $300,000.")
  tab.double_click("Remove Homes")
  expect tab.count(css(".field-error")) == 0 and tab.is_visible("levied $70,000")
}

test "a refused entry counts at Enter, once what stood in its way has been mended" {
  tab = open_budget(town())
  enter(tab, "New value: Homes", "60b")
  enter(tab, "Properties: Homes", "1")
  tab.press_in("New value: Homes", "enter")
  expect tab.value("New value: Homes") == "$60,000,000,000" and tab.count(css(".field-error")) == 0
}

test "a refused entry doesn't follow the analyst into another city" {
  tab = open_tab("/")
  enter(tab, "Last bill: Riverside homes", "lots")
  start_from(tab, "Port Merrin")
  expect tab.value("Last bill: Waterfront homes") == "" and tab.count(css(".field-error")) == 0
}

test "in any column, an entry that's tried again is judged as if it had just been typed" {
  set_time_limit(120s)
  (label, text, other, room) = each(
    ("Old value: Homes", "60b", "Properties: Homes", "1"),
    ("Last bill: Homes", "60b", "Properties: Homes", "1"),
    ("Properties: Plant", "3,000,000", "Old value: Plant", "1m"),
    ("Cap: Homes", "-1", "Properties: Homes", "1"),
  )
  tab = open_budget(town())
  enter(tab, label, text)
  enter(tab, other, room)
  tab.press_in(label, "enter")
  tried_again = tab.screen()

  tab.press_in(label, "escape")
  enter(tab, label, text)
  expect tab.screen() == tried_again
}

test "an example opens as it would afresh, whatever had been refused" {
  set_time_limit(120s)
  example = each(Example.falling_rate, :tight_caps)
  tab = open_tab("/")
  for setting in Setting.all {
    enter(tab, setting.label, if setting == :city { " " } else { "lots" })
  }

  for column in Column.all[1..] { enter(tab, "{column.label}: Riverside homes", "lots") }
  expect tab.count(css(".field-error")) == 13

  start_from(tab, example.title)
  expect tab.count(css(".field-error")) == 0
  for column in Column.all {
    first = examples.budget(example).base.groups[0]
    expect tab.value("{column.label}: {first.name}") == column.shown(first)
  }
}

test "a cap on a group that paid nothing stays in its field, with a note of why it's not used" {
  tab = open_budget(town())
  expect tab.count(css("#groups .alert")) == 0
  enter(tab, each("Old value: Shops", "Last bill: Shops"), "0")
  expect tab.texts(css("#groups .alert")) == [
    "Shops paid nothing last year, so it has no cap this year. A cap would hold its bills at $0.",
  ]
  expect tab.value("Cap: Shops") == "20%"
  expect tab.texts(css(".lane .state")) == ["capped at 7.000", "no cap", "no cap"]

  // There's nothing to explain once it has no cap, or paid something.
  (label, text) = each(("Cap: Shops", ""), ("Last bill: Shops", "0.01"))
  enter(tab, label, text)
  expect tab.count(css("#groups .alert")) == 0
}

test "a group is added straight after an entry that brings up a note" {
  tab = open_budget(town())
  tab.type("Old value: Shops", "0")
  click_slowly(tab, "Add a group")
  expect tab.count(css(".lane")) == 4 and tab.count(css("#groups .alert")) == 1
}

test "the table's buttons work after any entry that's still being typed, and don't lose it" {
  set_time_limit(120s)
  (label, text) = each(("Cap: Homes", "lots"), ("Cap: Homes", "7%"), ("Old value: Homes", "$0"))
  (button, groups) = each(("Add a group", 4), ("Remove Plant", 2))
  tab = open_budget(town())
  tab.type(label, text)
  click_slowly(tab, button)
  expect tab.count(css(".lane")) == groups and tab.value(label) == text

  tab.focus("City")
  tab.reload()
  expect tab.value(label) == if text == "lots" { "5%" } else { text }
}

test "a name's field wraps, and is otherwise like the others" {
  tab = open_budget(town())
  tab.focus("Remove Homes")
  tab.press("tab")
  tab.press("x")
  tab.press("tab")
  expect group_names(tab) == ["Homes", "x", "Plant"]

  enter(tab, "Group: x", "")
  expect tab.texts(css(".field-error")) == ["Enter a name. Still using x."]
  tab.paste("Group: x", "Main\nStreet\n")
  tab.press("enter")
  expect tab.value("Group: Main Street") == "Main Street"

  tab.type("Group: Main Street", "Stores")
  tab.press("escape")
  expect tab.value("Group: Main Street") == "Main Street"
}

test "a new group goes last, and a refused cap leaves it with none" {
  tab = open_budget(town())
  tab.click("Add a group")
  expect group_names(tab) == ["Homes", "Shops", "Plant", "Group 4"]
  enter(tab, "Cap: Group 4", "-1")
  expect tab.texts(css(".field-error"))
    == ["Enter from 0% to 1,000%, or nothing for no cap. It still counts as blank."]
}

test "a budget with 50 groups takes another only when one is removed" {
  var budget = town()
  budget.base.groups = List.filled_by(max_groups, id => Group { id, name: "Ward {id}" })
  tab = open_budget(budget)
  expect tab.is_disabled("Add a group")
  tab.click("Remove Ward 1")
  tab.click("Add a group")
  expect tab.is_focused("Group: Group 2") and tab.is_disabled("Add a group")
}
