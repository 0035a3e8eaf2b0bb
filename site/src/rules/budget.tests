import ../examples { group }
import ../fixtures { capped_town, town }
import ./amounts { Percent }

test "a rate that just meets the target is the answer, and a cent more takes the next" {
  expect town().solve() == Answer { rate: 9, shortfall: 0 }
  expect Budget { ..town(), target: 244_530.01 }.solve().rate == 9.001
}

test "the precision and its unit decide what the next rate is" {
  var budget = Budget { ..town(), target: 244_530.01 }
  budget.precision.places = 0
  expect budget.solve().rate == 10
  budget.precision = Precision { unit: :per_hundred, places: 2 }
  expect budget.solve().rate == 9.1
}

test "each decimal place makes the step a tenth as large" {
  places = each(0..=6)
  expect Precision { places }.step() * 10.pow(places) == 1
}

test "caps that put the target out of reach leave a shortfall" {
  expect capped_town(255_550).solve() == Answer { rate: 12.5, shortfall: 0 }
  expect capped_town(255_550.01).solve() == Answer { rate: 12.5, shortfall: 0.01 }
  expect capped_town(300_000).solve() == Answer { rate: 12.5, shortfall: 44_450 }
}

test "nothing to raise, and nothing to tax" {
  expect Budget { ..town(), target: 0 }.solve() == Answer { rate: 0, shortfall: 0 }
  empty = Budget { ..town(), roll: Roll { last_rate: 10, groups: [] } }
  expect empty.solve() == Answer { rate: 0, shortfall: 244_530 }
}

test "the neutral rate allows for the caps" {
  // $61,000 at $7,600 a mill is 8.0263 mills.
  expect town().neutral_rate() == 8.027

  var budget = capped_town(0)
  budget.roll.groups[0].typical.now.exemption = 300_000
  expect budget.neutral_rate() is none
}

test "each group meets its cap at its own rate" {
  expect town().roll.groups.map(it => town().cap_rate(it)) == [some(7), some(10), none]
  expect town().cap_rate(group(0, "Ruin", 1, (100_000, 0), cap: 5)) is none
}

data Drawn { count: u8, before: u16, now: u16, exemption: u8, cap: u8? }

// The revenue in cents at a whole number of mills, without any of the code under test.
fn plain_revenue(groups: [Drawn], mills: Int) -> Int {
  var levy = 0
  for drawn in groups {
    var bill = (max(Int(drawn.now) - drawn.exemption, 0) * mills + 5) / 10
    last_bill = Int(drawn.before) * 2
    if drawn.cap is some(cap) { bill = min(bill, last_bill * (100 + Int(cap)) / 100) }
    levy += bill * (Int(drawn.count) + 1)
  }

  levy * 97 / 100
}

test "the answer is what trying every rate finds" (all: List<Drawn>, near: u8, extra: u8) {
  drawn = all[..min(all.size, 8)]
  target = plain_revenue(drawn, near) + extra
  var roll = Roll { last_rate: 20, groups: [] }
  for id, it in drawn {
    (before, now, exempt) = (Usd(it.before), Usd(it.now), Usd(it.exemption))
    var made = group(id, "", Int(it.count) + 1, (before, now), exempt: (0, exempt))
    if it.cap is some(cap) { made.typical.cap = Percent(cap) }
    roll.groups.push(made)
  }

  precision = Precision { places: 0 }
  answer = Budget { name: "", target: Usd.units(target), collection: 97, precision, roll }.solve()

  revenues = List.filled_by(1001, mills => plain_revenue(drawn, mills))
  match revenues.find_where(revenue => revenue >= target) {
    some(mills) => expect answer == Answer { rate: Mills(mills), shortfall: 0 }
    none => expect answer.shortfall.units == target - revenues[1000]
  }
}
