// Two tabs on one budget, whether or not their work can be saved.
import json
import random
import test_tabs { BrowserTab, css, open_tab, role, wait }
import ../fixtures { roll_of, town }
import ../rules/budget { Budget }
import ../show
import ./readings { rate }
import ./steps { choose_file, click_slowly, enter, open_budget, start_from }

with test_tabs

const question = "Replace the budget that another tab saved?"

test "two tabs keep each other's entries, and can't undo them" {
  first = open_budget(town())
  second = open_tab("/")
  first.type("City", "Newtown")
  enter(second, "Expected collection", "90")
  first.press_in("City", "enter")
  expect first.is_visible("Collected at 90%")
  expect second.value("City") == "Newtown" and second.is_disabled("Undo")
}

test "looking at an example in a second tab doesn't erase the first tab's city" {
  first = open_budget(town())
  second = open_tab("/")
  start_from(second, "Port Merrin")
  second.close()
  first.reload()
  expect first.value("City") == "Testbury"
}

fn open_unkept_roll() -> BrowserTab {
  tab = open_tab("/")
  choose_file(tab, roll_of(50_000, n => "{n.zero_pad(70)},Shops,200000,300000"))
  expect tab.is_visible(css("#unkept"))
  tab
}

fn open_elm_city() -> BrowserTab {
  tab = open_tab("/")
  enter(tab, "City", "Elm City")
  enter(tab, "Revenue needed", "70m")
  enter(tab, "Cap: Shops", "5")
  expect_elm_city(tab)
  tab
}

fn expect_elm_city(tab: BrowserTab) {
  expect tab.value("City") == "Elm City" and rate(tab) == "15.590"
}

fn expect_roll(tab: BrowserTab) {
  expect tab.value("City") == "Alder Falls" and tab.has_text(css("#groups"), "50,000 parcels")
  expect tab.is_visible("Loaded 50,000 parcels from roll.csv.") and tab.is_visible(css("#unkept"))
  expect tab.is_disabled("Undo") and tab.is_disabled("Redo")
}

test "a tab whose roll is too large to keep asks before it replaces another tab's work" {
  set_time_limit(180s)
  first = open_unkept_roll()
  second = open_elm_city()
  expect_roll(first)

  first.click("Remove Shops")
  expect first.is_visible(question)
  first.click("Keep that one")
  expect_roll(first)
  third = open_tab("/")
  for tab in [second, third] { expect_elm_city(tab) }
  expect second.is_enabled("Undo")

  first.click("Remove Shops")
  first.click("Replace that one")
  for tab in [first, second, third] {
    expect tab.value("City") == "Alder Falls" and tab.count(css(".lane")) == 0
  }
}

test "a tab whose roll is too large to keep can Undo unasked, if no other tab has made a change" {
  set_time_limit(180s)
  first = open_unkept_roll()
  _ = open_tab("/")
  first.click("Undo")
  expect not first.is_visible(role(:dialog)) and rate(first) == "12.333"
}

// Every way to change the budget.
type Way = setting | cell | title | decimals | unit | add | remove | example | roll | undo | redo

// Each `turn` gives other figures. Any question about the tab's own budget is agreed to.
fn change(tab: BrowserTab, way: Way, turn: Int) {
  wait(1s)
  match way {
    :setting => enter(tab, "Revenue needed", "{turn + 1}k")
    :cell | :title | :remove if tab.count(css(".lane")) == 0 => tab.click("Add a group")
    :cell => enter(tab, css("#groups tr:first-child .entry-cap input"), "{turn + 30}")
    :title => enter(tab, css("#groups tr:first-child textarea"), "Ward {turn}")
    :decimals => tab.type("Decimals", if tab.value("Decimals") == "5" { "6" } else { "5" })
    :unit => tab.type(
      "Quote rates",
      if tab.value("Quote rates") == "per_hundred" { "per_thousand" } else { "per_hundred" },
    )
    :add => tab.click("Add a group")
    :remove => tab.click(css("#groups tr:first-child button.icon"))
    :example => {
      start_from(tab, "Port Merrin")
      if tab.is_visible("Replace it") { tab.click("Replace it") }
    }
    :roll => {
      choose_file(tab, roll_of(2, n => "{n},Roll {turn},100k,200k"))
      if tab.is_visible("Replace them") { tab.click("Replace them") }
    }
    :undo => if tab.is_enabled("Undo") { tab.click("Undo") }
    :redo => if tab.is_enabled("Redo") { tab.click("Redo") }
  }

  wait(1s)
}

// All that `change` can alter, as a tab's fields show it.
fn work_in(tab: BrowserTab) -> List<Text> {
  var work = ["City", "Revenue needed", "Decimals", "Quote rates"].map(it => tab.value(it))
  for row in 1..=tab.count(css(".lane")) {
    for field in ["textarea", ".entry-cap input"] {
      work.push(tab.value(css("#groups tr:nth-child({row}) {field}")))
    }
  }

  work
}

// The same, of the budget that's saved.
fn saved_work(tab: BrowserTab) -> List<Text> {
  budget = json.decode<Budget>(tab.stored(:local, "budget") else panic("nothing is saved"))
  precision = budget.precision
  var work: List<Text> = [
    budget.name,
    show.dollars(budget.target),
    "{precision.places}",
    precision.unit.name,
  ]
  for group in budget.base.groups {
    work += [group.name, group.cap.map(it => show.percent(it)) else ""]
  }

  work
}

fn change_unsaved(tab: BrowserTab, way: Way, turn: Int) {
  tab.set_storage_full(true)
  change(tab, way, turn)
  if tab.is_visible(question) { tab.click("Replace that one") }
  tab.set_storage_full(false)
}

test "every way of changing an unsaved budget asks before it replaces another tab's" {
  set_time_limit(120s)
  way = Way.all[each(0..Way.all.size)]
  (first, second) = (open_budget(town()), open_tab("/"))
  change_unsaved(first, :setting, 0)
  enter(second, "City", "Elm City")

  // A change that's agreed to and can't be saved replaces nothing, so the next one still asks.
  if way is :undo | :redo { change_unsaved(first, :add, 1) }
  if way == :redo { change_unsaved(first, :undo, 2) }

  (own, other) = (work_in(first), work_in(second))
  change(first, way, 3)
  expect saved_work(first) == other and first.is_visible(question)
  first.click("Keep that one")
  expect work_in(first) == own and work_in(second) == other and saved_work(first) == other

  change(first, way, 3)
  first.click("Replace that one")
  expect work_in(first) != own
  expect work_in(second) == work_in(first) and saved_work(first) == work_in(first)

  change(first, :setting, 4)
  expect not first.is_visible(question) and second.value("Revenue needed") == "$5,000"
}

test "whatever two tabs do, and whichever saves fail, neither loses work without a question" {
  set_time_limit(120s)
  var rng = random.new(each(0..4))
  tabs = [open_budget(town()), open_tab("/")]

  // Whether each tab has shown the budget that's now saved.
  var has_shown = [true, true]
  for turn in 0..30 {
    at = rng.below(2)
    (tab, other) = (tabs[at], tabs[1 - at])
    (own, theirs, saved) = (work_in(tab), work_in(other), saved_work(tab))
    tab.set_storage_full(rng.below(3) == 0)
    change(tab, Way.all[rng.below(Way.all.size)], turn)

    is_asked = tab.is_visible(question)
    if is_asked or not has_shown[at] { expect saved_work(tab) == saved }
    if is_asked {
      is_agreed = rng.below(2) == 0
      tab.click(if is_agreed { "Replace that one" } else { "Keep that one" })
      if not is_agreed { expect work_in(tab) == own and saved_work(tab) == saved }
    }

    tab.set_storage_full(false)
    if theirs != saved or saved_work(tab) == saved { expect work_in(other) == theirs }
    if saved_work(tab) != saved {
      expect other.is_disabled("Undo") and other.is_disabled("Redo")
      has_shown[at] = true
      has_shown[1 - at] = work_in(other) == saved_work(tab)
    }
  }
}

test "a tab that didn't hear of another's save asks before it replaces that budget" {
  tab = open_budget(town())
  enter(tab, "Revenue needed", "300k")
  other = json.encode(Budget { ..town(), name: "Elm City" })
  tab.store(:local, "budget", other, is_heard: false)
  change(tab, each(Way.setting, Way.undo), 0)
  expect tab.stored(:local, "budget") == other and tab.is_visible(question)
}

test "a tab that can't read another's save keeps its own budget, and asks before it replaces that" {
  tab = open_budget(town())
  enter(tab, "Revenue needed", "300k")
  tab.store(:local, "budget", "from a later release")
  expect tab.value("Revenue needed") == "$300,000" and tab.is_disabled("Undo")
  change(tab, :setting, 0)
  expect tab.stored(:local, "budget") == "from a later release" and tab.is_visible(question)
}

test "a click that ends an entry doesn't ask again, or undo the entry that was agreed to" {
  set_time_limit(120s)
  (first, second) = (open_budget(town()), open_tab("/"))
  first.resize(1280, 3600)
  change_unsaved(first, :setting, 0)
  enter(second, "City", "Elm City")
  first.type("Revenue needed", "300k")
  click_slowly(first, each("Remove Shops", "Add a group"))
  first.click("Replace that one")
  expect not first.is_visible(role(:dialog)) and second.value("Revenue needed") == "$300,000"
}
