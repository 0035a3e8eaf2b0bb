// README.md's example, and what can follow from it, with the figures that the owner gave.
import test_tabs { BrowserTab, css, open_tab, role }
import ./readings { group_names, headline, levy, parcel_receipt, rate, rates, receipt, says }
import ./steps { choose_file, download, enter, load_roll, start_from }

with test_tabs

const three_parcels = """
  Parcel,Group,Old value,New value,Last bill
  101,Homes,200000,300000,
  102,Homes,250000,275000,2400
  201,Shops,500000,520000,
  """

const loaded = "Loaded 3 parcels from roll.csv."

fn open_three_parcels() -> BrowserTab {
  tab = open_tab("/")
  start_from(tab, "Your own city")
  choose_file(tab, three_parcels)
  expect tab.is_visible(loaded) and not tab.is_visible(role(:dialog))

  enter(tab, "Revenue needed", "9,400")
  enter(tab, "Cap: Homes", "5")
  tab
}

fn open_with_lots() -> BrowserTab {
  tab = open_three_parcels()
  tab.click("Add a group")
  enter(tab, "Group: Group 3", "Lots")
  enter(tab, "Properties: Lots", "10")
  enter(tab, "Old value: Lots", "2,000")
  enter(tab, "New value: Lots", "3,000")
  enter(tab, "Old exemption: Lots", "500")
  enter(tab, "New exemption: Lots", "1,000")
  enter(tab, "Last bill: Lots", "12")
  enter(tab, "Cap: Lots", "100")
  enter(tab, "Minimum bill", "50")
  tab
}

fn open_with_refusal() -> BrowserTab {
  tab = open_three_parcels()
  bars = three_parcels.replace(",", "|")
  choose_file(tab, bars.replace("102|Homes", "102|Homes|Flats").replace("520000", "x".repeat(70)))
  tab
}

test "README.md's example gives the rate, the reasons and the bills that it shows" {
  tab = open_three_parcels()
  expect headline(tab) == "The rate falls 8.1%, yet 2 of 3 bills rise."
  expect rates(tab) == ["9.193", "9.193", "10.000"] and levy(tab) == "$9,400.36"
  expect parcel_receipt(tab, "101") == [
    "Last year on $200,000 taxable $2,000.00",
    "Revaluation $200,000 → $300,000 +$1,000.00",
    "New rate 10.000 → 9.193 −$242.10",
    "Cap a rise of at most 5% −$657.90",
    "This year on $300,000 taxable $2,100.00",
  ]
  expect download(tab)[1..] == [
    "101,Homes,2000.00,2100.00,657.90",
    "102,Homes,2400.00,2520.00,8.08",
    "201,Shops,5000.00,4780.36,0.00",
  ]
}

test "a typed group beside a roll can have all six reasons on its bill, in order" {
  tab = open_with_lots()
  expect rate(tab) == "8.881" and says(tab, "The minimum raises 10 bills by $62.40 in all.")
  tab.click(css("[role=tab]:last-of-type"))
  expect receipt(tab, "#bills") == [
    "Last year on $1,500 taxable $12.00",
    "Catching up to what last year’s rate asked +$3.00",
    "Revaluation $2,000 → $3,000 +$10.00",
    "Exemption $500 → $1,000 −$5.00",
    "New rate 10.000 → 8.881 −$2.24",
    "Minimum bill at least $50 +$32.24",
    "Cap a rise of at most 100% −$26.00",
    "This year on $2,000 taxable $24.00",
  ]
  expect download(tab).last() == ",Lots,120.00,240.00,260.00"
}

test "a roll, a typed group, a minimum and a ceiling per $100 all survive a reload together" {
  tab = open_with_lots()
  tab.type("Quote rates", "per $100")
  tab.type("Decimals", "2")
  enter(tab, "Highest rate allowed", "0.855")
  tab.reload()
  expect rates(tab) == ["0.85", "0.91", "1.00"]
  expect headline(tab) == "The ceiling leaves Your city $302.50 short."
  expect says(tab, "The target needs 0.89 per $100.")
  expect tab.has_text(
    css("#burden hgroup"),
    "With no caps, 0.79 is the lowest rate that would levy as much as the answer, and it would "
      + "levy $9,150.50.",
  )
  expect download(tab)[2] == "102,Homes,2400.00,2337.50,0.00"
}

test "if last year's rate was zero, only a parcel whose last bill was entered keeps its cap" {
  tab = open_three_parcels()
  enter(tab, "Last year’s rate", "0")
  expect headline(tab) == "The rate rises from zero, yet no bill rises."
  expect rates(tab) == ["8.585", "2.192", "0.000"] and says(tab, "2 properties get a first bill.")
  expect tab.is_visible("1 parcel in Homes paid nothing last year, so it has no cap this year.")
  expect parcel_receipt(tab, "101") == [
    "Last year on $200,000 taxable $0.00",
    "New rate 0.000 → 8.585 +$2,575.50",
    "This year on $300,000 taxable $2,575.50",
  ]
  expect parcel_receipt(tab, "102") == [
    "Last year on $250,000 taxable $2,400.00",
    "Catching up to what last year’s rate asked −$2,400.00",
    "New rate 0.000 → 8.585 +$2,360.88",
    "This year on $275,000 taxable $2,360.88",
  ]
}

test "loading a roll again drops a renamed group's cap and a typed group, until one Undo" {
  tab = open_with_lots()
  enter(tab, "Group: Homes", "Houses")
  load_roll(tab, three_parcels)
  expect group_names(tab) == ["Homes", "Shops"] and rate(tab) == "8.585"
  expect tab.value("Cap: Homes") == "" and tab.value("Cap: Shops") == ""
  expect tab.texts(css("#unmatched")) == ["No match among the old groups, and so no cap: Homes."]

  tab.click("Undo")
  expect group_names(tab) == ["Houses", "Shops", "Lots"] and rate(tab) == "8.881"
  expect tab.value("Cap: Houses") == "5%"
}

test "a refused file of bars is told of its bars, and has a long cell cut short" {
  tab = open_with_refusal()
  expect tab.texts(css("#refused :is(p, li)")) == [
    "roll.csv wasn’t loaded, and nothing has changed. It has 2 bad rows.",
    "Row 3: It has 6 cells and should have 5. A cell with a bar in it needs quotation marks.",
    "Row 4, New value: It has “{"x".repeat(60)}…”. Enter dollars, such as 250,000 or 1.2m.",
  ]
  expect rate(tab) == "9.193"
}

test "a file's refusal lasts until the budget is replaced, and Undo doesn't bring it back" {
  tab = open_with_refusal()
  start_from(tab, "Your own city", answer: "Keep it")
  expect tab.is_visible(css("#refused"))

  start_from(tab, "Your own city", answer: "Replace it")
  expect not tab.is_visible(css("#refused"))
  expect download(tab) == ["Parcel,Group,Last bill,Bill,Held back by cap"]

  tab.click("Undo")
  expect rate(tab) == "9.193" and tab.is_visible(loaded) and not tab.is_visible(css("#refused"))
}

test "another tab's change ends this tab's Undo, and what it says of the roll that it loaded" {
  tab = open_three_parcels()
  expect tab.is_visible("No match among the old groups, and so no cap: Shops.")
  enter(open_tab("/"), "Expected collection", "98")
  expect rate(tab) == "9.562" and tab.is_disabled("Undo")
  expect not tab.is_visible(loaded) and not tab.is_visible(css("#unmatched"))
}
