import test_tabs { BrowserTab, css, open_tab }
import ../fixtures { small_city, small_roll }
import ./steps { enter, open_budget, open_roll }

with test_tabs

fn found(tab: BrowserTab) -> List<Text> { tab.texts(css("#finder :is(h3, .amount, p)")) }

test "a parcel is found by just its number, with its group, its bill and the reasons" {
  tab = open_budget(small_city())
  expect found(tab).is_empty()
  tab.type("Find a parcel", "007")
  expect found(tab) == [
    "Parcel 007, in Riverside homes",
    "$2,493.75",
    "+$1,995.00",
    "−$372.64",
    "−$1,422.86",
    "$2,693.25",
  ]
  tab.type("Find a parcel", " 7 ")
  expect found(tab)
    == ["Parcel 7, in Riverside homes", "$2,778.75", "+$142.50", "−$242.51", "$2,678.74"]

  missing = each("07", "s-1")
  tab.type("Find a parcel", missing)
  expect found(tab) == ["There’s no parcel {missing}."]
}

test "a parcel that's found follows the budget, and not the slider" {
  tab = open_roll(small_roll)
  tab.type("Find a parcel", "R-3")
  tab.type("Try a rate", "8550")
  expect found(tab).last() == "$3,593.43"

  enter(tab, "Cap: Farms", "0")
  enter(tab, "Revenue needed", "50,000")
  enter(tab, "Group: Riverside homes", "Homes")
  expect found(tab)[0] == "Parcel R-3, in Homes" and found(tab).last() == "$14,843.95"

  for name in ["Homes", "Shops", "Farms"] {
    tab.press_in("Remove {name}", "enter")
    expect found(tab) == ["There’s no parcel R-3."]
  }

  for _ in 0..3 { tab.click("Undo") }
  expect found(tab).last() == "$14,843.95"
}

test "Find a parcel isn't offered while every group is typed" {
  expect not open_tab("/").is_visible("Find a parcel")
}

test "a parcel that was found is printed, and an empty search isn't" {
  tab = open_budget(small_city())
  number = each("007", "07", "")
  tab.type("Find a parcel", number)
  on_screen = found(tab)
  tab.set_printing(true)
  expect found(tab) == on_screen and not tab.is_visible(css("#finder input, #loader"))
  expect tab.is_visible(css("#finder")) == (number != "")
}
