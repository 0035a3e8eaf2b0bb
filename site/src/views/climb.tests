import test_tabs { BrowserTab, css, wait }
import ../examples { group }
import ../fixtures { town }
import ../rules/amounts { Usd }
import ./readings { rate }
import ./steps { enter, open_budget }

with test_tabs

const at_the_answer = "At 9.000 the city collects $244,530.00, which is enough."

test "each group meets its cap as the slider passes it" {
  tab = open_budget(town())
  expect tab.texts(css(".readout")) == [at_the_answer]

  tab.type("Try a rate", "6999")
  expect tab.texts(css(".lane .state")) == ["caps at 7.000", "caps at 10.000", "no cap"]
  expect tab.texts(css(".lane .due")) == ["$1,889.73", "$4,199.40", "$11,198.40"]
  tab.type("Try a rate", "7000")
  expect tab.texts(css(".lane .state")) == ["capped at 7.000", "caps at 10.000", "no cap"]
  expect tab.texts(css(".readout")) == ["At 7.000 the city collects $230,090.00, $14,440.00 short."]
  tab.type("Try a rate", "10500")
  expect tab.texts(css(".lane .due")) == ["$1,890.00", "$6,000.00", "$16,800.00"]
  expect rate(tab) == "9.000"

  tab.click("Back to the answer")
  expect tab.texts(css(".readout")) == [at_the_answer] and tab.is_disabled("Back to the answer")
}

test "the slider may pass the ceiling, and the readout then says that the rate isn't allowed" {
  tab = open_budget(town())
  enter(tab, "Highest rate allowed", each("8", "8.0009"))
  expect tab.texts(css(".readout")) == ["At 8.000 the city collects $237,310.00, $7,220.00 short."]
  slider = tab.bounding_box("Try a rate")

  forbidden = "This rate isn’t allowed: it’s over the ceiling."
  tab.type("Try a rate", "8001")
  expect tab.texts(css(".readout"))
    == ["At 8.001 the city collects $237,317.22, $7,212.78 short. {forbidden}"]
  tab.type("Try a rate", "9000")
  expect tab.texts(css(".readout")) == ["{at_the_answer} {forbidden}"]
  expect tab.bounding_box("Try a rate") == slider
}

test "the arrow keys can take the slider past a cap at six decimals" {
  tab = open_budget(town())
  tab.type("Decimals", "6")
  tab.type("Try a rate", "6900000")
  for _ in 0..10 { tab.press_in("Try a rate", "right") }
  expect tab.texts(css(".at-cap .group-name")) == ["Homes"]
}

test "at any decimals, an arrow moves the slider about a pixel, and with Shift one step" {
  set_time_limit(120s)
  tab = open_budget(town())
  tab.type("Decimals", "{each(0..=6)}")
  steps = tab.attribute("Try a rate", "max")?.to_int() else never

  for (key, sign) in [("left", -1), ("up", 1), ("down", -1), ("right", 1)] {
    from = slider_step(tab)
    tab.press_in("Try a rate", key)
    expect max(steps / 1000, 1) <= (slider_step(tab) - from) * sign <= max(steps / 400, 1)
  }

  from = slider_step(tab)
  tab.press("shift+left")
  expect slider_step(tab) == from - 1

  for (end, key, step) in [("home", "left", 0), ("end", "right", steps)] {
    tab.press(end)
    tab.press(key)
    expect slider_step(tab) == step
  }
}

fn slider_step(tab: BrowserTab) -> Int { tab.value("Try a rate").to_int() else never }

test "a wholly exempt group never meets its cap" {
  var budget = town()
  (old_exemption, state) = each((400_000, "cap never met"), (900_000, "no cap"))
  exempt = (Usd(old_exemption), Usd(900_000))
  church = group(3, "Church", 1, (500_000, 600_000), exempt: exempt, cap: 5)
  budget.base.groups = budget.base.groups + [church]
  tab = open_budget(budget)
  expect tab.texts(css(".lane:last-child .state")) == [state]
  expect tab.texts(css(".at-cap .group-name")) == ["Homes"]
}

test "the climb starts with no group capped, and ends at the answer" {
  tab = open_budget(town())
  tab.set_frame_rate(4)
  tab.click("Climb from zero")
  wait(1s)
  expect tab.count(css(".at-cap")) == 0
  wait(7s)
  expect tab.count(css(".at-cap")) == 1 and tab.texts(css(".readout")) == [at_the_answer]
}

test "the climb only rises, meets the cap on its way, and never passes the answer" {
  tab = open_budget(town())
  tab.set_frame_rate(4)
  tab.click("Climb from zero")
  var steps = List<Int>()
  for _ in 0..6 {
    wait(1s)
    step = slider_step(tab)
    steps.push(step)
    expect (tab.count(css(".at-cap")) == 1) == (step >= 7000)
  }

  expect steps == steps.sorted() and 0 < steps[0] < 7000 < steps[5] < 9000
}

test "the climb is ended by Stop, the slider, the chart and a change to the budget" {
  tab = open_budget(town())
  tab.set_frame_rate(4)
  tab.click("Climb from zero")
  wait(1s)
  match each("stop", "slide", "key", "point", "change") {
    "stop" => tab.click("Stop")
    "slide" => tab.type("Try a rate", "5000")
    "key" => tab.press_in("Try a rate", "left")
    "point" => tab.click(css(".plot"))
    else => tab.type("Decimals", "0")
  }

  stopped = tab.texts(css(".readout"))
  wait(2s)
  expect tab.texts(css(".readout")) == stopped and tab.is_visible("Climb from zero")
}

test "the slider returns to the answer when the budget changes" {
  tab = open_budget(town())
  tab.type("Try a rate", "5000")
  tab.type("Decimals", "4")
  expect tab.value("Try a rate") == "90000"
}

// The chart runs to 10.801 mills, which collects $252,967.52, and its top is 8% above that. So 7
// mills is 64.81% of the way across, where the plant's $10,640 is 3.89% of the way up, and
// everyone's $230,090 is 84.22%.
test "the chart is drawn to scale" {
  tab = open_budget(town())
  expect tab.attribute(css(".plot g:last-child polygon:not(.capped)"), "points")
      ?.starts_with("0.00,100.00 64.81,96.11 ")
    == true
  expect tab.attribute(css(".plot g:first-child .capped"), "points")?.starts_with("64.81,15.78 ")
    == true
  expect tab.attribute(css(".at-cap .rising"), "style")?.contains("64.81%") == true
  expect tab.attribute(css(".plot .target"), "style")?.contains("bottom: 89.50") == true
  expect tab.attribute(css(".solution"), "style")?.contains("left: 83.32") == true
  expect tab.texts(css(".level span")) == ["$0", "$100K", "$200K"]
  expect tab.texts(css(".tick")) == ["0", "5", "10"]
  tab.type("Quote rates", "per $100")
  expect tab.texts(css(".tick")) == ["0", "0.5", "1"]
}

test "a click in the middle of the chart tries half its highest rate, and a right click doesn't" {
  tab = open_budget(town())
  tab.type("Decimals", "1")
  enter(tab, "Last year’s rate", "10.1")
  expect tab.attribute("Try a rate", "max") == "110"
  tab.right_click(css(".plot"))
  expect tab.is_disabled("Back to the answer")
  tab.click(css(".plot"))
  expect tab.value("Try a rate") == "55"
}

test "dragging off the chart stops at its edge, and ends when the button is let go" {
  tab = open_budget(town())
  tab.point_at(css(".plot"), 50.0, 20.0)
  tab.pointer_down()
  tab.point_at(css(".plot"), -20.0, 20.0)
  tab.pointer_up()
  tab.point_at(css(".plot"), 80.0, 20.0)
  expect tab.value("Try a rate") == "0"
}
