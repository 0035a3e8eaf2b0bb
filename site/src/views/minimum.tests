// The figures with a minimum bill, as the owner gave them, and the field that sets it.
import test_tabs { BrowserTab, css, open_tab }
import ../fixtures { roll_with_lots }
import ./readings { levy, parcel_receipt, rate, rates, says }
import ./steps { download, enter, load_roll, open_alder_falls, open_roll, start_from }

with test_tabs

const minimum = "Minimum bill"

fn has_minimum(tab: BrowserTab, number: Str) -> Bool {
  parcel_receipt(tab, number).any(row => row.starts_with(minimum))
}

fn open_lots() -> BrowserTab {
  tab = open_roll(roll_with_lots, needing: "12,000")
  expect rate(tab) == "12.072"
  enter(tab, minimum, "$50")
  tab
}

fn add_typed_lots(tab: BrowserTab) {
  tab.click("Add a group")
  enter(tab, "Group: Group 9", "Vacant lots")
  enter(tab, "Properties: Vacant lots", "900")
  enter(tab, "Old value: Vacant lots", "800")
  enter(tab, "New value: Vacant lots", "1,100")
}

fn expect_lots(tab: BrowserTab) {
  expect tab.value(minimum) == "$50"
  expect rates(tab) == ["11.943", "11.155", "14.250"]
  expect levy(tab) == "$12,308.22" and tab.is_visible("levied $11,685.43")
  expect says(tab, " 4 of 5 bills rise.") and says(tab, "1 property gets a first bill.")
  expect tab.is_visible("The minimum raises 4 bills by $103.21 in all.")
}

test "a minimum lowers the rate, and survives a reload" {
  tab = open_lots()
  expect_lots(tab)
  tab.reload()
  expect_lots(tab)
}

test "loading a roll keeps the minimum" {
  tab = open_alder_falls("12,000")
  enter(tab, minimum, "50")
  load_roll(tab, roll_with_lots)
  expect_lots(tab)
}

test "the minimum is a reason on the bills that it raises, and is in the download" {
  tab = open_lots()
  expect parcel_receipt(tab, "L-1") == [
    "Last year on $1,000 taxable $14.25",
    "Revaluation $1,000 → $1,500 +$7.13",
    "New rate 14.250 → 11.943 −$3.47",
    "Minimum bill at least $50 +$32.09",
    "This year on $1,500 taxable $50.00",
  ]
  expect parcel_receipt(tab, "L-3").has("Minimum bill $50, limited to the taxable value +$29.64")
  expect not has_minimum(tab, "S-1") and not has_minimum(tab, "C-1")
  expect download(tab) == [
    "Parcel,Group,Last bill,Bill,Held back by cap",
    "H-1,Riverside homes,2493.75,2693.25,1068.80",
    "S-1,Shops,9120.00,9434.97,0.00",
    "L-1,Vacant lots,14.25,50.00,0.00",
    "L-2,Vacant lots,57.00,50.00,0.00",
    "L-3,Vacant lots,0.43,30.00,0.00",
    "L-4,Vacant lots,0.00,50.00,0.00",
    "C-1,Churches,0.00,0.00,0.00",
  ]
}

// The caps allow L-1 $15.39, L-2 $61.56 and L-3 $0.46, and L-4 has none. With the home's $2,693.25
// that's $2,809.10, so the shop has to find $9,498.60 of the $12,307.70, which takes 12.024.
test "a cap holds a bill under the minimum, and the rate makes up for it" {
  tab = open_lots()
  enter(tab, "Cap: Vacant lots", "8")
  expect rate(tab) == "12.024" and levy(tab) == "$12,308.06"
  expect parcel_receipt(tab, "L-1")[3..] == [
    "Minimum bill at least $50 +$31.96",
    "Cap a rise of at most 8% −$34.61",
    "This year on $1,500 taxable $15.39",
  ]
  expect download(tab)[3..7] == [
    "L-1,Vacant lots,14.25,15.39,34.61",
    "L-2,Vacant lots,57.00,50.00,0.00",
    "L-3,Vacant lots,0.43,0.46,29.54",
    "L-4,Vacant lots,0.00,50.00,0.00",
  ]

  // L-1 would be at its cap anyway, and the others are raised by $1.90, $0.10 and $39.18.
  expect says(tab, "The minimum raises 3 bills by $41.18 in all.")
  tab.type("Try a rate", "0")
  expect tab.texts(css(".lane .state"))[2] == "2 of 4 at their cap"
}

test "a shortfall counts the minimum, which isn't a reason for a tax that just equals it" {
  tab = open_lots()
  enter(tab, "Revenue needed", "13,000")
  enter(tab, "Highest rate allowed", "12.5")
  expect says(tab, "The ceiling leaves Alder Falls $570.46 short.")
  expect says(tab, "The target needs 13.237 per $1,000.") and not has_minimum(tab, "L-2")
  expect says(tab, "The minimum raises 3 bills by $99.62 in all.")

  enter(tab, minimum, "50.01")
  expect says(tab, "The ceiling leaves Alder Falls $570.43 short.") and has_minimum(tab, "L-2")
  expect says(tab, "The minimum raises 4 bills by $99.65 in all.")
}

test "the minimums are collected at a rate of zero, and may be enough" {
  tab = open_lots()
  tab.type("Try a rate", "0")
  expect tab.has_text(css(".readout"), "At 0.000 the city collects $273.00,")
  expect tab.texts(css(".lane .due")) == ["$50.00", "$50.00", "$50.00", "$0.00"]

  enter(tab, "Revenue needed", "273")
  expect rate(tab) == "0.000" and says(tab, "The minimum bills alone are enough,")
  expect says(tab, "The minimum raises 6 bills by $280.00 in all.")
  enter(tab, "Revenue needed", "273.01")
  expect rate(tab) == "0.064" and not says(tab, "alone")
}

test "a typed group pays the minimum, and the caps aren't said to move it" {
  tab = open_tab("/")
  enter(tab, minimum, "50")
  expect rate(tab) == "12.333" and levy(tab) == "$67,693,988.60" and not says(tab, "minimum")

  add_typed_lots(tab)
  expect rates(tab) == ["12.315", "11.694", "14.250"]
  expect levy(tab) == "$67,693,713.20"
  expect says(tab, "The minimum raises 900 bills by $32,805.00 in all.")
  expect tab.has_text(css("#burden hgroup"), "With no caps, the rate would be 11.371 ")
  expect tab.texts(css("#burden tr:nth-child(9) .figure"))
    == ["$10,260.00", "$45,000.00", "+$34,740.00", "$0.00"]
  expect download(tab).last() == ",Vacant lots,10260.00,45000.00,0.00"
}

test "a minimum is refused, cleared and undone as other sums are, and an example has none" {
  tab = open_tab("/")
  enter(tab, minimum, "50")
  add_typed_lots(tab)
  for text in ["lots", "-5"] {
    enter(tab, minimum, text)
    expect tab.has_text(css(".field-error"), "Still using $50.") and rate(tab) == "12.315"
  }

  for text in ["0", ""] {
    enter(tab, minimum, text)
    expect rate(tab) == "12.328" and tab.value(minimum) == ""
    tab.click("Undo")
    expect rate(tab) == "12.315" and tab.value(minimum) == "$50"
  }

  start_from(tab, "Cedar Mesa", answer: "Replace it")
  expect rate(tab) == "0.5052" and tab.value(minimum) == ""
}
