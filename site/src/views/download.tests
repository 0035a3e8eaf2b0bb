import test_tabs { css, open_tab }
import ../examples
import ../fixtures { small_roll }
import ./readings { headline, levy, rate, rates }
import ./steps { choose_file, click_slowly, download, enter, last_download, open_roll }

with test_tabs

test "the bills are downloaded at the answer's rate, wherever the slider is" {
  tab = open_roll(small_roll)
  tab.type("Try a rate", "8550")
  expect download(tab) == [
    "Parcel,Group,Last bill,Bill,Held back by cap",
    "007,Riverside homes,2493.75,2693.25,1422.86",
    "S-1,Shops,9120.00,10322.93,0.00",
    "7,Riverside homes,2778.75,2678.74,0.00",
    "R-3,Riverside homes,0.00,3593.43,0.00",
    "R-4,Riverside homes,2500.00,2700.00,1024.10",
    "F-1,Farms,17100.00,16987.10,0.00",
  ]
}

test "a typed group changes the parcels' bills, and comes after them" {
  tab = open_roll(small_roll)
  tab.type("Find a parcel", "7")
  tab.click("Add a group")
  enter(tab, "Group: Group 4", "New wharf")
  enter(tab, "Properties: New wharf", "3")
  enter(tab, "New value: New wharf", "100,000")
  expect rate(tab) == "11.701"
  expect levy(tab) == "$38,975.13"
  expect tab.is_visible("4 properties get a first bill.")
  expect tab.texts(css("#finder .amount")).last() == "$2,398.71"
  expect download(tab).last() == ",New wharf,0.00,3510.30,0.00"
}

test "a download has an entry that was still being typed, and runs no formula" {
  tab = open_roll(small_roll)
  tab.type("Group: Farms", "=1+1")
  click_slowly(tab, "Download bills")
  expect last_download(tab)[6] == `"F-1","'=1+1","17100.00","16987.10","0.00"`
}

test "Alder Falls is the same when it's written out parcel by parcel" {
  set_time_limit(120s)
  var file = "Parcel,Group,Old value,New value,Old exemption,New exemption"
  for group in examples.budget(:falling_rate).base.groups {
    typical = group.typical() else never
    (before, now) = (typical.before, typical.now)
    figures = "{before.value},{now.value},{before.exemption},{now.exemption}"
    for i in 0..group.size() { file += "\n{group.id}-{i},{group.name},{figures}" }
  }

  tab = open_tab("/")
  report = css("#answer, #burden, .lane .due")
  typed = tab.texts(report)
  choose_file(tab, file)
  expect tab.is_visible("Loaded 13,025 parcels from roll.csv.") and tab.texts(report) == typed
  expect rates(tab) == ["12.333", "11.705", "14.250"]
  expect levy(tab) == "$67,693,988.60"
  expect headline(tab).contains(" 9,840 of 13,025 bills rise")
}
