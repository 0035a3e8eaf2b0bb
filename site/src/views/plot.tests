import test_tabs { css }
import ../fixtures { capped_town, town }
import ./readings { percent_of }
import ./steps { enter, open_budget }

with test_tabs

// The chart runs to 13.501 mills, and its top is $324,000. The answer is 12.5 mills and $255,550.
test "a shortfall is drawn from the answer up to the target" {
  tab = open_budget(capped_town(300_000))
  expect percent_of(tab, ".target", "bottom") == 92.6
  expect percent_of(tab, ".solution", "left") == 92.6
  expect percent_of(tab, ".solution", "bottom") == 78.9
  expect percent_of(tab, ".plot .gap", "left") == 92.6
  expect percent_of(tab, ".plot .gap", "bottom") == 78.9
  expect percent_of(tab, ".plot .gap", "height") == 13.7

  enter(tab, "Revenue needed", "255,550")
  expect tab.count(css(".plot .gap")) == 0
}

// The chart runs to 10.801 mills, and its top is $273,204.92. Per $100, it runs to 1.081.
test "the axes' labels are where their values are, in either unit" {
  tab = open_budget(town())
  expect percent_of(tab, ".level:nth-child(3)", "bottom") == 73.2
  expect percent_of(tab, ".tick:last-of-type", "left") == 92.6
  tab.type("Quote rates", "per $100")
  expect percent_of(tab, ".tick:last-of-type", "left") == 92.5
}

test "the cursor, the tracks and the locks follow the rate that's tried" {
  tab = open_budget(town())
  tab.type("Try a rate", "8000")
  expect tab.attribute("Try a rate", "aria-valuetext") == "8.000"
  expect tab.attribute("Try a rate", "max") == "10801"
  expect percent_of(tab, ".ahead", "left") == 74.1
  expect percent_of(tab, ".at-cap .held", "width") == 74.1
  expect percent_of(tab, ".at-cap .rising", "width") == 64.8
  expect percent_of(tab, ".at-cap .stop", "left") == 64.8
  expect percent_of(tab, ".lane:not(.at-cap) .stop", "left") == 92.6

  // Only a closed lock's shackle comes back down.
  expect tab.attribute(css(".at-cap .stop path"), "d")?.ends_with("v4") == true
  expect tab.attribute(css(".lane:not(.at-cap) .stop path"), "d")?.ends_with("v4") == false
}

test "a cap that's off the chart has no lock, and still has its rate" {
  tab = open_budget(town())
  expect tab.count(css(".stop")) == 2
  enter(tab, "Cap: Shops", "260")
  expect tab.count(css(".stop")) == 1 and tab.is_visible("caps at 30.000")
}

test "each group has its own color" {
  tab = open_budget(town())
  fills = [1, 2, 3].map(place => tab.attribute(css(".plot g:nth-child({place})"), "fill"))
  expect fills == [some("#d9683f"), some("#a560a8"), some("#e0a52e")]
}

// The chart runs to 10.801 mills, whichever of these is the ceiling.
test "the ceiling is marked when it's within the scale" {
  tab = open_budget(town())
  expect tab.count(css(".plot .ceiling")) == 0
  enter(tab, "Highest rate allowed", "8.0005")
  expect tab.texts(css(".plot .ceiling")) == ["Ceiling: 8.0005"]
  expect percent_of(tab, ".plot .ceiling", "left") == 74.1
  enter(tab, "Highest rate allowed", "10.801")
  expect percent_of(tab, ".plot .ceiling", "left") == 100.0
  enter(tab, "Highest rate allowed", "10.8011")
  expect tab.count(css(".plot .ceiling")) == 0
}
