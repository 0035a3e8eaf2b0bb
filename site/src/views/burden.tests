import test_tabs { BrowserTab, css }
import ../examples { group }
import ../fixtures { town }
import ../rules/budget { Budget }
import ../rules/tax_base { TaxBase }
import ./readings { percent_of, rate, sums }
import ./steps { enter, open_budget, open_example }

with test_tabs

test "the groups' totals and shares add up to the levy" {
  tab = open_budget(town())
  expect tab.texts(css("#burden .figure")).chunks(4).map(row => row.join(" ")) == [
    "$180,000.00 $189,000.00 +$9,000.00 −$11,880.00",
    "$50,000.00 $54,000.00 +$4,000.00 +$9,360.00",
    "$20,000.00 $14,400.00 −$5,600.00 +$2,496.00",
    "$250,000.00 $257,400.00 +$7,400.00 −$24.00",
  ]
  expect tab.texts(css("#burden small"))
    == ["72.0%", "73.4%", "20.0%", "21.0%", "8.0%", "5.6%", "100.0%", "100.0%"]
  expect tab.has_text(
    css("#burden hgroup"),
    "With no caps, the rate would be 7.440 and the levy $257,424.",
  )

  // The bars' scale runs from −$5,600 to $9,000.
  expect tab.attribute(css("#burden .bar.fall"), "style") == "left: 0%; width: 38.4%;"
}

test "the bars start from zero when every group pays more" {
  // At 15 mills, the homes pay $9,000 more and the shops $10,000.
  tab = open_budget(town())
  enter(tab, "Revenue needed", "259,350")
  expect percent_of(tab, "#burden tr:first-child .bar", "left") == 0.0
  expect percent_of(tab, "#burden tr:first-child .bar", "width") == 90.0
}

test "the groups can be sorted by their change" {
  tab = open_budget(town())
  tab.click(css("#burden th button", text: "Change"))
  expect tab.texts(css("#burden .group-name")) == ["Plant", "Shops", "Homes"]
}

test "on a phone, each of the whole levy's figures has its label" {
  tab = open_budget(town())
  tab.resize(390, 800)
  expect tab.texts(css(".levy .narrow-only")).filter(label => not label.is_empty())
    == ["Last year", "This year", "Change", "Moved by caps"]
}

fn comparison(tab: BrowserTab) -> Text { tab.texts(css("#burden hgroup p"))[0] }

const last_column = "The last column is how much more or less each group pays than it would then. "
  + "Its total is the gap between the two levies"

test "when the caps leave a shortfall, the rate without them only matches the answer's levy" {
  tab = open_example(:tight_caps)
  expect rate(tab) == "20.58"
  expect tab.texts(css(".sums .danger dd")) == ["$2,573,982.72"]
  expect comparison(tab)
    == "With no caps, 13.84 is the lowest rate that would levy as much as the answer, and it would "
      + "levy $23,891,992. {last_column}, which comes from rounding."
  expect tab.texts(css("#burden .levy .figure")).last() == "−$10,724.00"

  for id in 0..5 { enter(tab, css("#cell-cap-{id}"), "") }
  expect rate(tab) == "15.39" and not tab.is_visible("Shortfall")
}

test "when the ceiling leaves a shortfall, the rate without caps only matches the answer's levy" {
  tab = open_example(:falling_rate)
  expect comparison(tab)
    == "With no caps, the rate would be 11.378 and the levy $67,694,548.80. {last_column}, which "
      + "comes from rounding."

  enter(tab, "Highest rate allowed", "11")
  expect comparison(tab)
    == "With no caps, 10.733 is the lowest rate that would levy as much as the answer, and it "
      + "would levy $63,857,082.80. {last_column}, which comes from rounding."
}

test "minimums that would only match a short levy aren't said to bring the rate to zero" {
  lots = group(0, "Lots", 10, (1000, 1500), cap: 8)
  base = TaxBase { last_rate: 14.25, groups: [lots], minimum: 50 }
  tab = open_budget(Budget { name: "Lotville", target: 1000, collection: 100, base })
  expect sums(tab) == ["$153.90", "$153.90", "$1,000.00", "$846.10"]
  expect comparison(tab)
    == "With no caps, the minimum bills alone would levy $500, so 0.000 is the lowest rate that "
      + "would levy as much as the answer. {last_column}."

  enter(tab, "Cap: Lots", "")
  expect rate(tab) == "66.664"
}
