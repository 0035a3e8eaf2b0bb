// A tab whose work couldn't be saved, beside one that goes on saving.
import test_tabs { BrowserTab, css, open_tab, role }
import ../fixtures { roll_of }
import ./steps { choose_file, enter }

with test_tabs

const question = "Replace the budget that another tab saved?"

fn rate(tab: BrowserTab) -> Text { tab.texts(css(".chosen dt + dd"))[0] }

fn open_unkept_roll() -> BrowserTab {
  tab = open_tab("/")
  choose_file(tab, roll_of(50_000, n => "{n.zero_pad(70)},Shops,200000,300000"))
  expect tab.is_visible(css("#unkept"))
  tab
}

fn open_elm_city() -> BrowserTab {
  tab = open_tab("/")
  enter(tab, "City", "Elm City")
  enter(tab, "Revenue needed", "70m")
  enter(tab, "Cap: Shops", "5")
  expect_elm_city(tab)
  tab
}

fn expect_elm_city(tab: BrowserTab) {
  expect tab.value("City") == "Elm City" and rate(tab) == "15.590"
}

fn expect_roll(tab: BrowserTab) {
  expect tab.value("City") == "Alder Falls" and tab.has_text(css("#groups"), "50,000 parcels")
  expect tab.is_visible("Loaded 50,000 parcels from roll.csv.") and tab.is_visible(css("#unkept"))
  expect tab.is_disabled("Undo") and tab.is_disabled("Redo")
}

test "a tab whose roll is too large to keep asks before it replaces another tab's work" {
  set_time_limit(180s)
  first = open_unkept_roll()
  second = open_elm_city()
  expect_roll(first)

  first.click("Remove Shops")
  expect first.is_visible(question)
  first.click("Keep that one")
  expect_roll(first)
  third = open_tab("/")
  for tab in [second, third] { expect_elm_city(tab) }
  expect second.is_enabled("Undo")

  first.click("Remove Shops")
  first.click("Replace that one")
  for tab in [first, second, third] {
    expect tab.value("City") == "Alder Falls" and tab.count(css(".lane")) == 0
  }
}

test "with no change in another tab, its Undo asks nothing" {
  set_time_limit(180s)
  first = open_unkept_roll()
  _ = open_tab("/")
  first.click("Undo")
  expect not first.is_visible(role(:dialog)) and rate(first) == "12.333"
}
