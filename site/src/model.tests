// A slow, plain version of the report, written from SPEC.md and README.md. It works in cents and
// millionths of a mill, and calls none of the code that it checks.
import ./rules/amounts { Mills, Usd }
import ./rules/bill { Bill }
import ./rules/budget { Answer, Budget }
import ./rules/group { Property }
import ./rules/report { Line, Report }

const highest_rate = 1_000_000_000

fn plain_tax(value: Usd, exemption: Usd, rate: Int) -> Int {
  exact = i128(max(value.units - exemption.units, 0)) * rate
  Int(exact / highest_rate) + if exact % highest_rate * 2 >= highest_rate { 1 } else { 0 }
}

fn plain_asked(property: Property, rate: Int) -> Int {
  plain_tax(property.now.value, property.now.exemption, rate)
}

fn plain_last_bill(budget: Budget, property: Property) -> Int {
  if property.billed is some(billed) { return billed.units }
  plain_tax(property.before.value, property.before.exemption, budget.roll.last_rate.units)
}

fn plain_limit(budget: Budget, property: Property) -> Int? {
  cap = try property.cap
  if plain_last_bill(budget, property) == 0 { return none }
  Int(i128(plain_last_bill(budget, property)) * (10_000 + cap.units) / 10_000)
}

fn plain_due(budget: Budget, property: Property, rate: Int) -> Int {
  asked = plain_asked(property, rate)
  if plain_limit(budget, property) is some(limit) and limit < asked { limit } else { asked }
}

pub fn plain_levy(budget: Budget, rate: Int) -> Int {
  budget.roll.groups.sum(group => plain_due(budget, group.typical, rate) * group.count)
}

fn plain_uncapped_levy(budget: Budget, rate: Int) -> Int {
  budget.roll.groups.sum(group => plain_asked(group.typical, rate) * group.count)
}

fn plain_collected(budget: Budget, levy: Int) -> Int {
  Int(i128(levy) * budget.collection.units / 10_000)
}

pub fn plain_revenue(budget: Budget, rate: Int) -> Int {
  plain_collected(budget, plain_levy(budget, rate))
}

fn plain_step(budget: Budget) -> Int {
  per_unit = if budget.precision.unit == :per_hundred { 10_000_000 } else { 1_000_000 }
  per_unit / 10.pow(budget.precision.places)
}

// Tries each rate from zero up. There can be a billion, so it goes by whole mills, then through the
// last of those by thousandths, and then through the last of those by single steps.
fn first_rate(budget: Budget, is_enough: fn(Int) -> Bool) -> Int? {
  step = plain_step(budget)
  var rate = 0, too_low = 0
  for stride in [1_000_000, 1000, 1] {
    rate = too_low
    while not is_enough(rate) {
      if rate == highest_rate { return none }
      too_low = rate
      rate += max(stride, step)
    }
  }

  rate
}

fn plain_bill(budget: Budget, property: Property, rate: Int) -> Bill {
  (before, now, last_rate) = (property.before, property.now, budget.roll.last_rate.units)
  stages = [
    plain_last_bill(budget, property),
    plain_tax(before.value, before.exemption, last_rate),
    plain_tax(now.value, before.exemption, last_rate),
    plain_tax(now.value, now.exemption, last_rate),
    plain_tax(now.value, now.exemption, rate),
    plain_due(budget, property, rate),
  ].map(cents => Usd.units(cents))

  Bill {
    last: stages[0],
    catch_up: stages[1] - stages[0],
    revaluation: stages[2] - stages[1],
    exemption: stages[3] - stages[2],
    rate: stages[4] - stages[3],
    cap: stages[5] - stages[4],
    due: stages[5],
  }
}

pub fn plain_report(budget: Budget) -> Report {
  groups = budget.roll.groups
  ceiling = budget.ceiling?.units else highest_rate
  last_allowed = first_rate(budget, it => it + plain_step(budget) > ceiling) else never
  most = plain_levy(budget, last_allowed)
  answer = plain_answer(budget, most)
  rate = answer.rate.units
  uncapped_rate =
    first_rate(budget, it => will_do(budget, plain_uncapped_levy(budget, it), most)) else never

  lines = groups.map(group => {
    bill = plain_bill(budget, group.typical, rate)
    limit = plain_limit(budget, group.typical)
    is_taxed = group.typical.now.value > group.typical.now.exemption
    cap_rate = first_rate(budget, it => is_taxed and limit == plain_due(budget, group.typical, it))
    Line {
      group,
      bill,
      last_total: bill.last * group.count,
      total: bill.due * group.count,
      shift: (bill.due - Usd.units(plain_asked(group.typical, uncapped_rate))) * group.count,
      cap_rate: cap_rate.map(it => Mills.units(it)),
    }
  })

  last_levy = lines.sum(line => line.last_total)
  neutral_rate = first_rate(budget, it => plain_levy(budget, it) >= last_levy.units)
  revenue = plain_revenue(budget, rate)
  Report {
    budget,
    answer,
    unlimited: plain_answer(budget, plain_levy(budget, highest_rate)),
    neutral_rate: neutral_rate.map(it => Mills.units(it)),
    uncapped_rate: Mills.units(uncapped_rate),
    uncapped_levy: Usd.units(plain_uncapped_levy(budget, uncapped_rate)),
    lines,
    last_levy,
    levy: Usd.units(plain_levy(budget, rate)),
    revenue: Usd.units(revenue),
  }
}

fn plain_answer(budget: Budget, most: Int) -> Answer {
  rate = first_rate(budget, it => will_do(budget, plain_levy(budget, it), most)) else never
  shortfall = max(budget.target.units - plain_revenue(budget, rate), 0)
  Answer { rate: Mills.units(rate), shortfall: Usd.units(shortfall) }
}

// A levy will do if it meets the target, or is the `most` that can be levied.
fn will_do(budget: Budget, levy: Int, most: Int) -> Bool {
  plain_collected(budget, levy) >= budget.target.units or levy >= most
}
