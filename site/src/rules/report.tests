import ../drawn { drawn_city, drawn_roll }
import ../fixtures { alike_of, capped_town, town }
import ../model { plain_raises, plain_report, plain_tally }

test "the town's totals are those that were worked out by hand" {
  report = Report.of(town())
  expect report.lines.map(line => line.last_total) == [180_000, 50_000, 20_000]
  expect report.lines.map(line => line.total) == [189_000, 54_000, 14_400]
  expect report.last_levy == 250_000 and report.levy == 257_400 and report.revenue == 244_530
}

test "what a cap saves the homes is paid by the others" {
  // $257,400 over $34.6 million is 7.4393 mills.
  report = Report.of(town())
  expect report.uncapped_rate == 7.440
  expect report.lines.map(line => line.shift) == [-11_880, 9360, 2496]
}

test "under a ceiling, what the caps move is measured against the levy that's allowed" {
  // At 8 mills the levy is $249,800, which over $34.6 million is 7.2197 mills.
  report = Report.of(Budget { ..town(), ceiling: 8 })
  expect report.uncapped_rate == 7.220
  expect report.lines.map(line => line.shift) == [-5940, 4680, 1248]
}

test "caps that aren't reached shift nothing" {
  expect Report.of(Budget { ..town(), target: 100_000 }).lines.all(line => line.shift == 0)
}

test "a shortfall is put down to its real cause" {
  expect Report.of(town()).obstacle() is none
  expect Report.of(capped_town(300_000)).obstacle() == :caps
  expect Report.of(capped_town(40_000_000)).obstacle() == :more_than_caps
  expect Report.of(Budget { ..town(), target: 2_000_000 }).obstacle() == :too_little_value

  var exempt = town()
  for edit group in exempt.base.groups { alike_of(edit group).figures.now.exemption = 2_000_000 }
  expect Report.of(exempt).obstacle() == :nothing_to_tax
}

test "a likely city's report is what trying the rates in turn finds" (seed: u32) {
  budget = drawn_city(seed)
  expect Report.of(budget) == plain_report(budget)
}

test "a likely roll's report is the model's, and its counts are of its parcels" (seed: u32) {
  report = Report.of(drawn_roll(seed))
  expect report == plain_report(report.budget)
  expect report.tally() == plain_tally(report.budget, report.answer.rate.units)
  expect report.raises() == plain_raises(report.budget, report.answer.rate.units)
}

test "the report of any budget that the page accepts is the model's" (budget: Budget) {
  report = Report.of(budget)
  expect report == plain_report(budget)
  expect report.raises() == plain_raises(budget, report.answer.rate.units)
}

test "the likely cities reach every kind of answer, at every precision" {
  reports = List.filled_by(400, seed => Report.of(drawn_city(u32(seed))))
  for report in reports { expect report == plain_report(report.budget) }

  expect Set.of(reports.map(report => report.budget.precision)).size == 14
  expect reports.any(report => report.neutral_rate is none)
  expect reports.any(report => report.answer.rate == 0 and report.revenue > 0)
  expect reports.any(report => report.lines.any(line => line.shift > 0 and line.bill.cap < 0))

  // That's all but `more_than_caps`, since their targets are within a cent of some rate's revenue.
  expect Set.of(reports.map(report => report.obstacle())).size == 4

  held = reports.filter(report => report.is_held_by_ceiling())
  expect held.any(report => report.obstacle() is none) and held.any(it => it.obstacle() == :caps)
}

test "the likely rolls have groups that are wholly and partly capped, and each cause" {
  reports = List.filled_by(200, seed => Report.of(drawn_roll(u32(seed))))
  lines = reports.flat_map(report => report.lines).filter(line => line.group.size() > 3)
  expect lines.any(line => line.cap_rate is not none)
  expect lines.any(line => line.cap_rate is none and line.bill.cap < 0)
  expect lines.any(line => line.bill.minimum > 0 and line.bill.cap < 0)
  expect lines.any(
    line => line.bill.minimum > 0 and line.bill.due == line.sample.property.now.value
  )
  expect reports.any(it => it.obstacle() == :caps)
  expect reports.any(it => it.obstacle() == :too_little_value)
}
