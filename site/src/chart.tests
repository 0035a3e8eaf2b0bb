import ./drawn { drawn_city, drawn_roll }
import ./fixtures { town }
import ./rules/amounts { Cap }
import ./rules/budget { Budget }

test "the layers stack up to the revenue at each corner, and stay on the chart" (seed: u32) {
  report = Report.of(drawn_city(seed))
  chart = Chart.of(report)
  bands = chart.bands(report)
  expect bands.map(band => band.group) == report.budget.base.groups
  expect chart.y(F64(report.budget.target)) < 100.0

  points = bands.flat_map(band => band.rising + band.capped)
  expect points.all(point => 0.0 <= point.x <= 100.0 and 0.0 <= point.y < 100.0)

  // A layer turns from rising to capped just where its group meets its cap.
  for i, line in report.lines {
    turn = line.cap_rate.map(rate => chart.x(rate)) else 100.0
    expect bands[i].rising.all(point => point.x <= turn)
    expect bands[i].capped.all(point => point.x >= turn)
  }

  corners = report.lines.filter_map(line => line.cap_rate).filter(rate => rate <= chart.right)
  for rate in corners + [chart.right] {
    highest = points.filter(point => point.x == chart.x(rate)).map(point => point.y).max()
      else panic("no corner is drawn there")

    // The revenue is rounded down to a cent, and the drawing isn't.
    expect (highest - chart.y(F64(report.budget.revenue(rate)))).abs() <= chart.y(0.011)
  }
}

test "a roll's layers follow its revenue in short pieces, through the answer" (seed: u32) {
  report = Report.of(drawn_roll(seed))
  chart = Chart.of(report)
  top = chart.bands(report)[0]
  points = top.rising + top.capped
  for rate in List.filled_by(17, i => Mills.units(chart.right.units * i / 16))
      + [report.answer.rate] {
    highest = points.filter(point => point.x == chart.x(rate)).map(point => point.y).max()
      else panic("no corner is drawn there")
    expect (highest - chart.y(F64(report.budget.revenue(rate)))).abs() <= chart.y(0.011)
  }
}

test "a typed group's layer is level while it pays the minimum" {
  // The shops' tax passes $3,000 at 5 mills, and the plant's at 1.875.
  var budget = town()
  budget.base.minimum = 3000
  budget.base.groups = budget.base.groups[1..]
  budget.target = 65_000
  report = Report.of(budget)
  chart = Chart.of(report)
  top = chart.bands(report)[0].rising
  corners: List<(Rate, F64)> = [(0, 33_000.0), (1.875, 33_000.0), (5, 38_000.0), (10, 76_000.0)]
  for (rate, levy) in corners {
    expect top.any(it => it.x == chart.x(rate) and (it.y - chart.y(levy * 0.95)).abs() < 1e-9)
  }
}

test "between its corners, a typed city's top edge is still its revenue" (seed: u32) {
  var budget = drawn_city(seed)
  budget.precision.places = 6
  report = Report.of(budget)
  chart = Chart.of(report)
  band = chart.bands(report)[0]
  points = band.rising + band.capped
  edge = points.filter(point => points.all(it => it.x != point.x or it.y <= point.y))

  // A bill may be a cent off the line at each end by rounding, and a cap's corner by one step.
  slack = chart.y(0.02 * F64(budget.base.groups.sum(group => group.size()) + 1))
  for rate in List.filled_by(17, i => Mills.units(chart.right.units * i / 16)) {
    x = chart.x(rate)
    left = edge.filter(it => it.x <= x).max_by(it => it.x) else never
    right = edge.filter(it => it.x >= x).min_by(it => it.x) else never
    part = if left.x == right.x { 0.0 } else { (x - left.x) / (right.x - left.x) }
    expect (left.y + part * (right.y - left.y) - chart.y(F64(budget.revenue(rate)))).abs() <= slack
  }
}

test "the layers reach the right edge, even where 100 times it doesn't divide back exactly" {
  report = Report.of(Budget { ..town(), target: 251_800 })
  bands = Chart.of(report).bands(report)
  expect bands.all(band => (band.rising + band.capped).any(point => point.x == 100.0))
}

// The town's highest marked rate is last year's 10 mills. Its shops paid $5,000 on what's now
// $600,000, so a cap of 140% is met at 20 mills.
fn with_shops_cap(cap: Cap) -> Budget {
  var budget = town()
  budget.base.groups[1].cap = cap
  budget
}

test "a cap is on the chart up to twice the highest marked rate" {
  expect Chart.of(Report.of(with_shops_cap(140))).right == 21.601
  expect Chart.of(Report.of(with_shops_cap(140.01))).right == 10.801
}
