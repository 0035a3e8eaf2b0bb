// What the page shows of groups that were loaded from a roll.
import test_tabs { css }
import ../columns { Column }
import ../fixtures { alder_falls_with, no_minimum, required_columns, roll_of, small_city }
import ../roll_file
import ./readings { group_names }
import ./steps { enter, open_budget }

with test_tabs

test "a loaded group's figures are totals, and only its name and cap have fields" {
  tab = open_budget(small_city())
  expect tab.texts(css(".loaded-total"))[..12].map(it => it.words().list().join(" ")) == [
    "4 parcels",
    "$660,000 total",
    "$1,180,000 total",
    "$75,000 total",
    "$100,000 total",
    "$7,772.50 total",
    "1 parcel",
    "$640,000 total",
    "$790,000 total",
    "$0 total",
    "$0 total",
    "$9,120.00 total",
  ]
  expect tab.count(css("#groups td :is(input, textarea)")) == 6
  expect tab.texts(css("#groups [role=note]"))
    == ["1 parcel in Riverside homes paid nothing last year, so it has no cap this year."]
}

test "the notes on all who paid nothing last year share one box" {
  file =
    "{required_columns}\n1,Riverside homes,0,100000\n2,Old Town homes,0,100000\n3,Shops,0,100000"
  tab = open_budget(alder_falls_with(66_000_000, file))
  expect tab.count(css("#groups [role=note]")) == 1
  expect tab.texts(css("#groups [role=note] p")) == [
    "1 parcel in Riverside homes paid nothing last year, so it has no cap this year.",
    "1 parcel in Old Town homes paid nothing last year, so it has no cap this year.",
    "1 parcel in Shops paid nothing last year, so it has no cap this year.",
  ]

  // A typed group's note joins them.
  tab.click("Add a group")
  enter(tab, "Cap: Group 4", "5")
  expect tab.count(css("#groups [role=note]")) == 1
  expect tab.texts(css("#groups [role=note] p"))[3].starts_with("Group 4 paid nothing last year,")
}

test "exemptions are totaled to the cent, even past the largest sum of money" {
  set_time_limit(120s)
  file = roll_of(20_001, n => "{n},Parks,1,1,4999999999999.99")
    .replace(required_columns, "{required_columns},New exemption")
  expect Column.new_exemption.total(roll_file.read(file).groups[0], no_minimum)
    == "$100,004,999,999,999,799.99"
}

test "the climb counts the parcels that are at their cap" {
  tab = open_budget(small_city())
  expect tab.texts(css(".lane .state")) == ["2 of 4 at their cap", "0 of 1 at their cap", "no cap"]
  tab.type("Try a rate", "8549")
  expect tab.texts(css(".lane .state"))[0] == "0 of 4 at their cap"
  tab.type("Try a rate", "8550")
  expect tab.texts(css(".lane .state"))[0] == "1 of 4 at their cap"

  // The shop is at its cap from 13.854, and R-3's first bill never is.
  tab.type("Try a rate", "15000")
  expect tab.texts(css(".lane .state")) == ["3 of 4 at their cap", "1 of 1 at their cap", "no cap"]
  expect tab.texts(css(".at-cap .group-name")) == ["Shops"]
}

test "a loaded group's sample is a real parcel, with its number" {
  tab = open_budget(small_city())
  expect tab.texts(css(".choices .number")) == ["Parcel R-4", "Parcel S-1", "Parcel F-1"]
  expect tab.texts(css("#bills h3")) == ["Riverside homes: parcel R-4"]
  expect tab.texts(css("#bills .receipt-row .amount"))
    == ["$2,500.00", "+$563.75", "+$997.50", "−$337.15", "−$1,024.10", "$2,700.00"]
}

test "a loaded group can be renamed, capped and removed, beside a typed one" {
  tab = open_budget(small_city())
  enter(tab, "Group: Farms", "Orchards")
  enter(tab, "Cap: Orchards", "0")
  tab.click("Remove Shops")
  tab.click("Add a group")
  enter(tab, "New value: Group 2", "100k")
  tab.reload()
  expect group_names(tab) == ["Riverside homes", "Orchards", "Group 2"]
  expect tab.texts(css(".lane .state")) == ["3 of 4 at their cap", "1 of 1 at their cap", "no cap"]
  expect tab.is_visible("levied $24,872.50")
}
