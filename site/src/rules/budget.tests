import ../examples { group }
import ../fixtures { alike_of, capped_town, town }

test "a rate that just meets the target is the answer, and a cent more takes the next" {
  expect town().solve() == Answer { rate: 9, shortfall: 0 }
  expect Budget { ..town(), target: 244_530.01 }.solve().rate == 9.001
}

test "the precision and its unit decide what the next rate is" {
  var budget = Budget { ..town(), target: 244_530.01 }
  budget.precision.places = 0
  expect budget.solve().rate == 10
  budget.precision = Precision { unit: :per_hundred, places: 2 }
  expect budget.solve().rate == 9.1
}

test "each decimal place makes the step a tenth as large" {
  places = each(0..=6)
  expect Precision { places }.step() * 10.pow(places) == 1
}

test "caps that put the target out of reach leave a shortfall" {
  expect capped_town(255_550).solve() == Answer { rate: 12.5, shortfall: 0 }
  expect capped_town(255_550.01).solve() == Answer { rate: 12.5, shortfall: 0.01 }
  expect capped_town(300_000).solve() == Answer { rate: 12.5, shortfall: 44_450 }
}

test "the rate is zero if there's nothing to raise, or nothing to tax" {
  expect Budget { ..town(), target: 0 }.solve() == Answer { rate: 0, shortfall: 0 }
  empty = Budget { ..town(), base: TaxBase { last_rate: 10, groups: [] } }
  expect empty.solve() == Answer { rate: 0, shortfall: 244_530 }
}

test "the neutral rate allows for the caps" {
  // $61,000 at $7,600 a mill is 8.0263 mills.
  expect town().neutral_rate() == 8.027

  var budget = capped_town(0)
  alike_of(edit budget.base.groups[0]).figures.now.exemption = 300_000
  expect budget.neutral_rate() is none
}

test "each group meets its cap at its own rate" {
  expect town().base.groups.map(it => town().cap_rate(it)) == [some(7), some(10), none]
  expect town().cap_rate(group(0, "Ruin", 1, (100_000, 0), cap: 5)) is none
}

test "the answer may equal the ceiling, and stops at the last step below one that's finer" {
  expect Budget { ..town(), ceiling: 9 }.solve() == Answer { rate: 9, shortfall: 0 }
  expect Budget { ..town(), ceiling: 8.999999 }.solve() == Answer { rate: 8.999, shortfall: 7.22 }
  expect Budget { ..town(), ceiling: 0 }.solve() == Answer { rate: 0, shortfall: 244_530 }
}

test "a ceiling that's past the last cap doesn't draw the rate up to it" {
  expect Budget { ..capped_town(300_000), ceiling: 20 }.solve().rate == 12.5
}

test "the neutral rate may be over the ceiling" {
  expect Budget { ..town(), ceiling: 5 }.neutral_rate() == 8.027
}

test "the minimums alone can meet the target, with some bills at their caps from the start" {
  // The homes and the shops stop at their caps, and the plant pays the $16,000.
  var budget = Budget { ..town(), target: 251_750 }
  expect budget.solve().rate == 10
  budget.base.minimum = 16_000
  expect budget.solve() == Answer { rate: 0, shortfall: 0 } and budget.neutral_rate() == 0
  expect budget.base.groups.map(it => budget.cap_rate(it)) == [some(0), some(0), none]

  // A cent more has to wait for the plant's tax to pass the minimum.
  expect Budget { ..budget, target: 251_750.01 }.solve().rate == 10.001
}
