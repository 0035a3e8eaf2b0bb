// The examples' figures when a group paid nothing last year, as the owner gave them.
import test_tabs { css }
import ./readings { headline, levy, rate }
import ./steps { enter, open_example }

with test_tabs

test "a cap on Cedar Mesa's new homes changes nothing" {
  tab = open_example(:new_homes)
  enter(tab, "Cap: Newly built", each("", "10%"))
  expect rate(tab) == "0.5052"
  expect tab.texts(css(".lane:last-child :is(.due, .state)")) == ["$1,894.50", "no cap"]
  expect headline(tab).contains(" 4,100 of 27,350 bills rise.")
  expect tab.texts(css(".first-bills")) == ["1,600 properties get a first bill."]
}

test "Riverside pays its full share if it paid nothing last year" {
  tab = open_example(:falling_rate)
  enter(tab, each("Old value: Riverside homes", "Last bill: Riverside homes"), "$0")
  expect rate(tab) == "11.629"
  expect tab.texts(css(".lane .due"))[0] == "$3,604.99"
  expect levy(tab) == "$67,693,983.40"
  expect headline(tab).contains(" 7,440 of 10,625 bills rise.")
  expect tab.texts(css(".first-bills")) == ["2,400 properties get a first bill."]
}

test "Riverside is held to a cent if that's what it paid" {
  tab = open_example(:falling_rate)
  enter(tab, "Last bill: Riverside homes", "$0.01")
  expect rate(tab) == "19.168"
  expect tab.texts(css(".lane .due"))[0] == "$0.01" and tab.count(css(".first-bills")) == 0
}
