// What has to be readable in a window 1,280 pixels wide, without scrolling sideways.
import test_tabs { BrowserTab, css, open_tab }
import ../examples { group }
import ../fixtures { alder_falls_with, required_columns, town }
import ../rules/amounts { Usd, max_amount }
import ../rules/budget { Budget }
import ../rules/group as rules { max_groups }
import ./steps { enter, open_budget }

with test_tabs

const tables = "main :has(> table)"

fn expect_no_overflow(tab: BrowserTab) {
  expect tab.count(css(tables)) == 2
  for part in ["html", tables, "td", ".choices", ".group-name > span", ".entry > [id]"] {
    expect not tab.overflows_horizontally(css(part))
  }
}

fn expect_whole(tab: BrowserTab) {
  expect_no_overflow(tab)

  // No figure is split over two lines, which would part it from its sign.
  heights = tab.bounding_boxes(css("#burden .figure")).map(figure => figure.height)
  expect heights.all(height => height < 1.5 * (heights.min() else 0.0))

  // A name's field may wrap it, and then needs the room that the same name takes up in the climb.
  names = tab.bounding_boxes(css(".lane .group-name > span:last-child"))
  for i, field in tab.bounding_boxes(css("[id^=cell-title]")) {
    expect field.height >= names[i].height
    expect field.width * field.height >= names[i].width * names[i].height
  }
}

fn expect_phone_fits(tab: BrowserTab) {
  tab.resize(390, 800)
  expect not tab.overflows_horizontally(css("html, {tables}, .choices, .group-name > span"))
}

test "long names, a large count and Moved by caps can be read in full" {
  tab = open_tab("/")
  tab.resize(1280, 800)
  enter(tab, "Group: Riverside homes", "Owner-occupied homes, north ward")
  enter(tab, "Group: Old Town homes", "Owner-occupied homes, south ward")
  enter(tab, "Properties: Shops", "1,250,000")
  expect_whole(tab)
  expect_phone_fits(tab)
}

const longest_names: List<Text> = [
  "Owner-occupied homes in the northern end",
  "W".repeat(40),
  "WOMBOURNE MEADOWS HOMEOWNERS, WEST WARDS",
  "Farms",
]

// Each group has the most properties, unless they're dear. The table of totals is laid out one way
// for a levy of under a billion dollars, and another for a larger one.
test "any name of 40 characters, any count and any total can be read in full" {
  set_time_limit(120s)
  var budget = Budget { ..town(), target: max_amount, collection: 1 }
  size = each("just under a billion", "most", "dearest", "largest")
  budget.base.groups = List.filled_by(if size == "largest" { max_groups } else { 4 }, id => {
    name = longest_names[id % longest_names.size]
    if size == "dearest" {
      group(id, name, 4, (875_000_000, 1_250_000_000), exempt: (0, 250_000_000), cap: 999.99)
    } else {
      group(id, name, 10_000_000, (499_999.99, 500_000), cap: if id == 0 { 0 } else { none })
    }
  })

  if size == "largest" { budget.base.last_rate = 900 }
  if size == "just under a billion" {
    budget.base.last_rate = 0.049
    budget.target = 9_000_000
  }

  tab = open_budget(budget)

  // That leaves room for a scroll bar.
  tab.resize(1263, 800)
  expect_whole(tab)
  expect_phone_fits(tab)
}

test "every column of the groups can be read in full, however long its amounts are" {
  set_time_limit(120s)
  (value, exemption): (Usd, Usd) = each(
    (9_000_000_000, 0),
    (999_999_999, 999_999_999),
    (max_amount, 0),
    (max_amount - 0.01, max_amount - 0.02),
  )
  var budget = town()
  budget.base.last_rate = each(9, 1000)
  budget.base.groups = [
    group(0, longest_names[0], 1, (value, value), exempt: (0, exemption), cap: 999.99),
    group(1, "Mines", 1, (0, 0), exempt: (exemption, 0)),
    group(2, "Sheds", 10_000_000, (1, 1)),
  ]

  tab = open_budget(budget)
  tab.resize(1263, 800)
  expect_no_overflow(tab)
}

test "a loaded group's totals, parcel numbers and count of capped parcels can be read in full" {
  set_time_limit(120s)
  (name, number) = (longest_names[1], "W".repeat(40))
  most = each("99999999.99", "4999999999999.99")
  file = "{required_columns},Old exemption,New exemption,Last bill\n"
    + "{number},{name},{most},{most},{most},{most},{most}\n2,Shops,1,1,,,"
  tab = open_budget(alder_falls_with(1, file))
  tab.type("Find a parcel", number)
  tab.resize(1263, 800)
  expect_no_overflow(tab)
  expect_phone_fits(tab)
}

test "at any width, each table is wholly in columns or wholly in cards with labels" {
  tab = open_budget(town())
  for width in [320, 639, 640, 641, 704, 767, 768, 769, 1024] {
    tab.resize(width, 1024)
    has_columns = tab.is_visible(css("#groups th"))
    expect has_columns or tab.bounding_box("Cap: Homes").x > 100.0

    totals = tab.bounding_boxes(css(".levy td"))
    for i in 1..totals.size { expect (totals[i].y == totals[i - 1].y) == has_columns }
  }
}
