import test_tabs { css }
import ../fixtures { town }
import ./readings { percent_of }
import ./steps { enter, open_budget }

with test_tabs

test "each group's bill is listed, and the first is explained" {
  tab = open_budget(town())
  expect tab.texts(css(".choices .amount"))
    == ["$1,890.00", "+5.00%", "$5,400.00", "+8.00%", "$14,400.00", "−28.00%"]
  expect tab.texts(css(".receipt-row .amount"))
    == ["$1,800.00", "+$1,000.00", "−$100.00", "−$270.00", "−$540.00", "$1,890.00"]
  expect tab.texts(css(".receipt-row small")) == [
    "on $180,000 taxable",
    "$200,000 → $300,000",
    "$20,000 → $30,000",
    "10.000 → 9.000",
    "a rise of at most 5%",
    "on $270,000 taxable",
  ]
  expect tab.has_text(css("#bills hgroup"), "a gain of about 11.1% in taxable value")

  // The revaluation takes it from $1,800 to its peak of $2,800.
  expect tab.attribute(css(".receipt-row:not(.total) .bar.rise"), "style")
    == "left: 64.3%; width: 35.7%;"
}

test "another group's bill can be chosen, and the first comes back if that group is removed" {
  tab = open_budget(town())
  tab.click(css("[role=tab]:last-of-type"))
  expect tab.texts(css(".receipt-row .amount"))
    == ["$20,000.00", "−$4,000.00", "−$1,600.00", "$14,400.00"]
  tab.click("Remove Plant")
  expect tab.texts(css("#bills h3")) == ["Homes: a typical bill"]
}

test "a falling bill is drawn against last year's" {
  tab = open_budget(town())
  tab.click(css("[role=tab]:last-of-type"))
  expect percent_of(tab, ".total:first-of-type .bar", "width") == 100.0
  expect percent_of(tab, ".total:last-of-type .bar", "width") == 72.0
}

test "a bill that was held down last year has some catching up to do" {
  tab = open_budget(town())
  enter(tab, "Last bill: Homes", "1,500")
  expect tab.texts(css(".receipt-row .amount"))[..2] == ["$1,500.00", "+$300.00"]
  expect tab.texts(css(".total .amount")) == ["$1,500.00", "$1,575.00"]
}
