import test_tabs { BrowserTab, css }
import ../examples { group }
import ../fixtures { town }
import ../rules/budget { Budget }
import ../rules/group as rules { max_groups }
import ./steps { enter, open_budget }

with test_tabs

// A4 and Letter both leave about this much room inside their margins.
fn put_on_paper(tab: BrowserTab) {
  tab.resize(715, 960)
  tab.set_printing(true)
}

// As many groups as there can be, with long names, and a levy in the hundreds of billions.
fn metropolis() -> Budget {
  var budget = Budget { ..town(), target: 600_000_000_000 }
  budget.base.groups = List.filled_by(max_groups, id => {
    name = "Owner-occupied homes in the riverside district, ward {id}"
    group(id, name, 1_200_000, (1_234_567.5, 2_345_678), exempt: (25_000, 25_000), cap: 12.25)
  })

  budget
}

test "a printout has the screen's figures, and none of its controls" {
  tab = open_budget(town())
  figures = css(".answer :is(h2, p, dd), .readout, .due, .state, .amount, #burden .figure")
  controls = css(".masthead button, aside a, #climb :is(button, input), #groups button")
  on_screen = tab.texts(figures)
  expect on_screen.size == 48 and tab.is_visible(controls)

  put_on_paper(tab)
  expect tab.texts(figures) == on_screen and not tab.is_visible(controls)
}

test "a printout has the entries that were used, and not one that was refused" {
  tab = open_budget(town())
  enter(tab, "Expected collection", "120")
  expect tab.texts(css(".printed")).is_empty() and tab.is_visible(css(".field-error"))

  put_on_paper(tab)
  expect not tab.is_visible(css("input, textarea, select, .field-error"))
  expect tab.texts(css("aside .printed"))
    == ["Testbury", "$244,530", "95%", "10.000", "None", "None", "per $1,000", "3"]
  expect tab.texts(css("#groups .printed")).chunks(8).map(row => row.join(" ")) == [
    "Homes 100 $200,000 $300,000 $20,000 $30,000 5% $1,800.00",
    "Shops 10 $500,000 $600,000 $0 $0 20% $5,000.00",
    "Plant 1 $2,000,000 $1,600,000 $0 $0 None $20,000.00",
  ]
}

test "a ceiling is printed with the other entries" {
  tab = open_budget(Budget { ..town(), ceiling: 8.0005 })
  put_on_paper(tab)
  expect tab.texts(css("aside .printed"))[4] == "8.0005"
}

test "a minimum bill is printed with the other entries" {
  tab = open_budget(town())
  enter(tab, "Minimum bill", "50")
  put_on_paper(tab)
  expect tab.has_text(css("aside label", showing: "Minimum bill"), "$50")
  expect tab.texts(css("aside .printed"))[5] == "$50"
}

test "the unit and the decimals are printed as they were chosen" {
  tab = open_budget(town())
  tab.type("Quote rates", "per $100")
  tab.type("Decimals", "5")
  put_on_paper(tab)
  expect tab.texts(css(".pair .printed")) == ["per $100", "5"]
}

test "a printout keeps the rule of thumb, and doesn't ask its reader to choose a group" {
  tab = open_budget(town())
  expect tab.screen().contains("up to its cap. Choose a group to see what moved its bill.")
  put_on_paper(tab)
  expect tab.screen().contains("up to its cap.") and not tab.screen().contains("Choose a group")
}

test "every group's sample bill is printed, though the list scrolls on a screen" {
  tab = open_budget(metropolis())
  put_on_paper(tab)
  list = tab.bounding_box(css(".choices"))
  bills = tab.bounding_boxes(css(".choices [role=tab]"))
  expect bills.size == max_groups
  expect bills.all(bill => bill.y + bill.height <= list.y + list.height + 1.0)
}

test "long names and large figures are printed whole" {
  tab = open_budget(metropolis())
  put_on_paper(tab)
  expect not tab.overflows_horizontally(css("html"))
  for place in [".lane:last-child", "[role=tab]:last-of-type", "#burden tr:nth-child(50)"] {
    expect not tab.overflows_horizontally(css("{place} .group-name > span"))
  }

  // No figure is split over two lines, which would part it from its sign.
  heights = tab.bounding_boxes(css("#burden .figure")).map(figure => figure.height)
  expect heights.all(height => height < 1.5 * (heights.min() else 0.0))
}
