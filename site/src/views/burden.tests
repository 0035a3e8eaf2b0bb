import test_tabs { css, role }
import ../fixtures { town }
import ./steps { enter, open_budget, percent_of }

with test_tabs

test "the groups' totals and shares add up to the levy" {
  tab = open_budget(town())
  expect tab.texts(css("#burden .figure")).chunks(4).map(row => row.join(" ")) == [
    "$180,000.00 $189,000.00 +$9,000.00 −$11,880.00",
    "$50,000.00 $54,000.00 +$4,000.00 +$9,360.00",
    "$20,000.00 $14,400.00 −$5,600.00 +$2,496.00",
    "$250,000.00 $257,400.00 +$7,400.00 −$24.00",
  ]
  expect tab.texts(css("#burden small"))
    == ["72.0%", "73.4%", "20.0%", "21.0%", "8.0%", "5.6%", "100.0%", "100.0%"]
  expect tab.has_text(
    css("#burden hgroup"),
    "With no caps, the rate would be 7.440 and the levy $257,424.",
  )

  // The bars' scale runs from −$5,600 to $9,000.
  expect tab.attribute(css("#burden .bar.fall"), "style") == "left: 0%; width: 38.4%;"
}

test "the bars start from zero when every group pays more" {
  // At 15 mills, the homes pay $9,000 more and the shops $10,000.
  tab = open_budget(town())
  enter(tab, "Revenue needed", "259,350")
  expect percent_of(tab, "#burden tr:first-child .bar", "left") == 0.0
  expect percent_of(tab, "#burden tr:first-child .bar", "width") == 90.0
}

test "the groups can be sorted by their change" {
  tab = open_budget(town())
  tab.click(css("#burden th button", text: "Change"))
  expect tab.texts(css("#burden .group-name")) == ["Plant", "Shops", "Homes"]
}

test "on a phone, each of the whole levy's figures has its label" {
  tab = open_budget(town())
  tab.resize(390, 800)
  expect tab.texts(css(".levy .narrow-only")).filter(label => not label.is_empty())
    == ["Last year", "This year", "Change", "Moved by caps"]
}
