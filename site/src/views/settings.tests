import test_tabs { css, wait }
import ../fixtures { capped_town, town }
import ./readings { headline, rates, sums }
import ./steps { enter, open_budget }

with test_tabs

test "the answer shows the three rates, and how the levy meets the target" {
  tab = open_budget(town())
  expect headline(tab) == "The rate falls 10.0%, yet 110 of 111 bills rise."
  expect rates(tab) == ["9.000", "8.027", "10.000"]
  expect sums(tab) == ["$257,400.00", "$244,530.00", "$244,530.00", "$0.00"]
  expect tab.is_visible("levied $250,000")
  expect tab.is_visible("Last year’s levy would bring in $237,500.")
}

test "each setting moves the rate" {
  tab = open_budget(town())
  enter(tab, "Expected collection", "100")
  enter(tab, "Revenue needed", "250k")
  expect tab.value("Revenue needed") == "$250,000"
  expect rates(tab) == ["8.027", "8.027", "10.000"]

  tab.type("Decimals", "1")
  expect rates(tab) == ["8.1", "8.1", "10.0"]
  expect sums(tab) == ["$250,560.00", "$250,560.00", "$250,000.00", "$560.00"]

  // Doubling last year's bills lifts the caps clear, which leaves $34.6 million to tax.
  enter(tab, "Last year’s rate", "20")
  expect rates(tab) == ["7.3", "16.1", "20.0"]
}

test "another unit quotes the same rates" {
  tab = open_budget(town())
  tab.type("Quote rates", "per $100")
  expect rates(tab) == ["0.900", "0.803", "1.000"]
  expect tab.value("Last year’s rate") == "1.000"
  enter(tab, "Last year’s rate", "2")
  expect tab.is_visible("levied $500,000")
}

test "the unit and the decimals are chosen apart" {
  tab = open_budget(town())
  tab.type("Decimals", "6")
  tab.type("Quote rates", "per $100")

  // At 0.802631, bills of $4,815.786 and $12,842.096 round up to just the $61,000 that's needed.
  expect rates(tab) == ["0.900000", "0.802631", "1.000000"]
  expect tab.is_visible("Dollars per $100 of taxable value.")
  tab.type("Decimals", "2")
  expect rates(tab) == ["0.90", "0.81", "1.00"]
}

test "a rate that's rounded far up isn't said to raise the same as another" {
  // At whole dollars per $100, every rate is 10 mills, and each would levy a different sum.
  tab = open_budget(town())
  tab.type("Quote rates", "per $100")
  tab.type("Decimals", "0")
  expect rates(tab) == ["1", "1", "1"]
  expect tab.texts(css(".rates dd + dd"))[1..]
    == ["would levy $265,000, the least that reaches last year’s", "levied $250,000"]
  expect tab.has_text(css("#burden hgroup"), "the rate would be 1 and the levy $346,000.")
}

test "a target that the caps put out of reach has its shortfall stated" {
  tab = open_budget(capped_town(300_000))
  expect headline(tab) == "The caps leave Testbury $44,450 short."
  expect tab.texts(css(".sums dt")) == ["Levy", "Collected at 95%", "Needed", "Shortfall"]
  expect sums(tab) == ["$269,000.00", "$255,550.00", "$300,000.00", "$44,450.00"]
  tab.resize(1360, 900)
  expect tab.texts(css(".current-rate > *")) == ["12.500", "$44,450 short"]
  enter(tab, "Revenue needed", "255,550")
  expect tab.texts(css(".current-rate > *")) == ["12.500"]
}

test "on a laptop's screen, the rate and its shortfall stay in view beside the groups" {
  tab = open_budget(capped_town(300_000))
  tab.resize(1280, 800)
  tab.click("Edit the groups")
  wait(1s)
  box = tab.bounding_box(css(".current-rate"))
  expect 0.0 <= box.y <= 800.0 - box.height
}

test "a mistake is explained and changes nothing, until it's mended or given up" {
  tab = open_budget(town())
  enter(tab, "Expected collection", "120")
  expect tab.texts(css(".field-error"))
    == ["Enter more than 0%, and at most 100%. Still using 95%."]
  expect tab.value("Expected collection") == "120" and tab.is_visible("Collected at 95%")
  expect tab.attribute("Expected collection", "aria-invalid") == "true"

  tab.press_in("Expected collection", "escape")
  expect tab.value("Expected collection") == "95%" and tab.count(css(".field-error")) == 0

  enter(tab, "Expected collection", "")
  enter(tab, "Expected collection", "90")
  expect tab.count(css(".field-error")) == 0 and tab.is_visible("Collected at 90%")
}

test "a mistake is dropped when the old figure is typed again, or another replaces it" {
  tab = open_budget(town())
  enter(tab, "Expected collection", "120")
  enter(tab, "Expected collection", "95")
  expect tab.value("Expected collection") == "95%" and tab.count(css(".field-error")) == 0

  enter(tab, "Expected collection", "90")
  enter(tab, "Expected collection", "120")
  tab.click("Undo")
  expect tab.value("Expected collection") == "95%" and tab.count(css(".field-error")) == 0
}

test "a half-typed entry counts only when the field is left" {
  tab = open_budget(town())
  tab.type("Expected collection", "9")
  expect tab.is_visible("Collected at 95%")
  tab.focus("City")
  expect tab.is_visible("Collected at 9%")
}

test "the budget is still there after a reload" {
  tab = open_budget(town())
  enter(tab, "City", " Newtown ")
  tab.reload()
  expect tab.value("City") == "Newtown"
}
