// The largest roll. `stet profile site/src/views/largest.tests` times its steps in Chromium.
import test_tabs { BrowserTab, css, wait }
import ../fixtures { roll_of }
import ./readings { headline, levy, rate, rates }
import ./steps { enter, open_roll }

with test_tabs

fn largest_roll() -> Text {
  roll_of(50_000, n => {
    old_value = 150_000 + 1000 * (n % 307)
    group = if n % 10 == 0 { "Offices" } else { "Riverside homes" }
    "{n},{group},{old_value},{old_value * (100 + n % 61) / 100}"
  })
}

fn expect_figures(tab: BrowserTab) {
  expect rates(tab) == ["11.813", "11.370", "14.250"]
  expect levy(tab) == "$220,517,121.86"
  expect headline(tab).contains(" 32,781 of 50,000 bills rise")
  expect tab.texts(css(".lane .state")) == ["22,122 of 45,000 at their cap", "no cap"]
  expect tab.texts(css("#bills h3")) == ["Riverside homes: parcel 14557"]
  expect tab.texts(css("#bills .total .amount"))[1] == "$4,278.42"
  tab.type("Find a parcel", "49999")
  expect tab.texts(css("#finder .total .amount")) == ["$5,913.75", "$6,386.85"]
}

test "50,000 parcels are billed one by one, climb, and survive a reload" {
  set_time_limit(180s)
  tab = open_roll(largest_roll(), needing: "215m")
  expect_figures(tab)

  enter(tab, "Cap: Offices", "5")
  expect rate(tab) != "11.813"
  tab.click("Undo")
  enter(tab, "Minimum bill", "2,500")
  expect rate(tab) == "11.739"
  expect tab.texts(css(".minimum")) == ["The minimum raises 3,137 bills by $737,553.65 in all."]
  tab.click("Undo")
  tab.set_frame_rate(4)
  tab.click("Climb from zero")
  wait(8s)
  expect_figures(tab)

  tab.reload()
  expect_figures(tab)
}
