// A slow, plain version of the report, written from SPEC.md and README.md. It works in cents and
// millionths of a mill, and calls none of the code that it checks.
import ./rules/amounts { Mills, Usd }
import ./rules/bill { Bill }
import ./rules/budget { Answer, Budget }
import ./rules/group { Group }
import ./rules/property { Figures, Property }
import ./rules/report { Line, Raises, Report, Tally }
import ./rules/sample { Sample }

const highest_rate = 1_000_000_000

fn plain_tax(value: Usd, exemption: Usd, rate: Int) -> Int {
  exact = i128(max(value.units - exemption.units, 0)) * rate
  Int(exact / highest_rate) + if exact % highest_rate * 2 >= highest_rate { 1 } else { 0 }
}

fn plain_asked(budget: Budget, property: Property, rate: Int) -> Int {
  tax = plain_tax(property.now.value, property.now.exemption, rate)
  taxable = max(property.now.value.units - property.now.exemption.units, 0)
  minimum = budget.base.minimum.units
  if tax >= minimum { tax } else if taxable < minimum { taxable } else { minimum }
}

fn plain_last_bill(budget: Budget, property: Property) -> Int {
  if property.billed is some(billed) { return billed.units }
  plain_tax(property.before.value, property.before.exemption, budget.base.last_rate.units)
}

fn plain_limit(budget: Budget, property: Property) -> Int? {
  cap = try property.cap
  if plain_last_bill(budget, property) == 0 { return none }
  Int(i128(plain_last_bill(budget, property)) * (10_000 + cap.units) / 10_000)
}

fn plain_due(budget: Budget, property: Property, rate: Int) -> Int {
  asked = plain_asked(budget, property, rate)
  if plain_limit(budget, property) is some(limit) and limit < asked { limit } else { asked }
}

// A parcel, or a typed group's properties. All but the cap is its own.
pub data Payer { number: Text?, row: Int, count: Int, property: Property }

pub fn plain_payers(group: Group) -> List<Payer> {
  match group.members {
    :typed(alike) => {
      Figures { before, now, billed } = alike.figures
      property = Property { before, now, billed, cap: group.cap }
      [Payer { number: none, row: 0, count: alike.count, property }]
    }
    :loaded(parcels) => parcels.value.map(it => {
      property = Property { before: it.before, now: it.now, billed: it.billed, cap: group.cap }
      Payer { number: it.number, row: it.row, count: 1, property }
    })
  }
}

fn plain_total(group: Group, cents: fn(Property) -> Int) -> Int {
  plain_payers(group).sum(payer => cents(payer.property) * payer.count)
}

pub fn plain_levy(budget: Budget, rate: Int) -> Int {
  budget.base.groups.sum(group => plain_total(group, it => plain_due(budget, it, rate)))
}

fn plain_uncapped_levy(budget: Budget, rate: Int) -> Int {
  budget.base.groups.sum(group => plain_total(group, it => plain_asked(budget, it, rate)))
}

pub fn plain_at_cap(budget: Budget, group: Group, rate: Int) -> Int {
  plain_total(group, it => if plain_limit(budget, it) == plain_due(budget, it, rate) {
    1
  } else {
    0
  })
}

// A row of the download for a payer in a group.
pub fn plain_charge(budget: Budget, group: Group, payer: Payer, rate: Int) -> List<Text> {
  due = plain_due(budget, payer.property, rate)
  sums = [
    plain_last_bill(budget, payer.property),
    due,
    plain_asked(budget, payer.property, rate) - due,
  ]
  [payer.number else "", group.name]
    + sums.map(it => "{it * payer.count / 100}.{(it * payer.count % 100).zero_pad(2)}")
}

// The middle one is the one with as many before it as after it, or with one fewer.
fn plain_sample(budget: Budget, group: Group) -> Sample {
  var payers = plain_payers(group).filter(it => plain_last_bill(budget, it.property) > 0)
  if payers.is_empty() { payers = plain_payers(group) }
  for i, payer in payers {
    value = payer.property.now.value
    before = payers[..i].count(it => it.property.now.value <= value)
      + payers[i + 1..].count(it => it.property.now.value < value)
    after = payers.size - 1 - before
    if after - before is 0 | 1 {
      return Sample { number: payer.number, property: payer.property }
    }
  }

  never
}

pub fn plain_tally(budget: Budget, rate: Int) -> Tally {
  var tally = Tally { billed: 0, rising: 0, first: 0 }
  for payer in budget.base.groups.flat_map(plain_payers) {
    (last, due) = (plain_last_bill(budget, payer.property), plain_due(budget, payer.property, rate))
    if last > 0 { tally.billed += payer.count }
    if last > 0 and due > last { tally.rising += payer.count }
    if last == 0 and due > 0 { tally.first += payer.count }
  }

  tally
}

pub fn plain_raises(budget: Budget, rate: Int) -> Raises {
  var without = copy budget, raises = Raises { bills: 0, total: 0 }
  without.base.minimum = 0
  for payer in budget.base.groups.flat_map(plain_payers) {
    extra = plain_due(budget, payer.property, rate) - plain_due(without, payer.property, rate)
    if extra > 0 { raises.bills += payer.count }
    raises.total += Usd.units(extra * payer.count)
  }

  raises
}

fn plain_collected(budget: Budget, levy: Int) -> Int {
  Int(i128(levy) * budget.collection.units / 10_000)
}

pub fn plain_revenue(budget: Budget, rate: Int) -> Int {
  plain_collected(budget, plain_levy(budget, rate))
}

fn plain_step(budget: Budget) -> Int {
  per_unit = if budget.precision.unit == :per_hundred { 10_000_000 } else { 1_000_000 }
  per_unit / 10.pow(budget.precision.places)
}

// Tries each rate from zero up. There can be a billion, so it goes by whole mills, then through the
// last of those by thousandths, and then through the last of those by single steps.
fn first_rate(budget: Budget, is_enough: fn(Int) -> Bool) -> Int? {
  step = plain_step(budget)
  var rate = 0, too_low = 0
  for stride in [1_000_000, 1000, 1] {
    rate = too_low
    while not is_enough(rate) {
      if rate == highest_rate { return none }
      too_low = rate
      rate += max(stride, step)
    }
  }

  rate
}

fn plain_bill(budget: Budget, property: Property, rate: Int) -> Bill {
  (before, now, last_rate) = (property.before, property.now, budget.base.last_rate.units)
  stages = [
    plain_last_bill(budget, property),
    plain_tax(before.value, before.exemption, last_rate),
    plain_tax(now.value, before.exemption, last_rate),
    plain_tax(now.value, now.exemption, last_rate),
    plain_tax(now.value, now.exemption, rate),
    plain_asked(budget, property, rate),
    plain_due(budget, property, rate),
  ].map(cents => Usd.units(cents))

  Bill {
    last: stages[0],
    catch_up: stages[1] - stages[0],
    revaluation: stages[2] - stages[1],
    exemption: stages[3] - stages[2],
    rate: stages[4] - stages[3],
    minimum: stages[5] - stages[4],
    cap: stages[6] - stages[5],
    due: stages[6],
  }
}

pub fn plain_report(budget: Budget) -> Report {
  groups = budget.base.groups
  ceiling = budget.ceiling?.units else highest_rate
  last_allowed = first_rate(budget, it => it + plain_step(budget) > ceiling) else never
  most = plain_levy(budget, last_allowed)
  answer = plain_answer(budget, most)
  rate = answer.rate.units
  uncapped_rate =
    first_rate(budget, it => will_do(budget, plain_uncapped_levy(budget, it), most)) else never

  lines = groups.map(group => {
    sample = plain_sample(budget, group)
    total = plain_total(group, it => plain_due(budget, it, rate))
    taxed = plain_total(group, it => if it.now.value > it.now.exemption { 1 } else { 0 })
    cap_rate = first_rate(budget, it => taxed > 0 and plain_at_cap(budget, group, it) == taxed)
    Line {
      group,
      sample,
      bill: plain_bill(budget, sample.property, rate),
      last_total: Usd.units(plain_total(group, it => plain_last_bill(budget, it))),
      total: Usd.units(total),
      shift: Usd.units(total - plain_total(group, it => plain_asked(budget, it, uncapped_rate))),
      cap_rate: cap_rate.map(it => Mills.units(it)),
    }
  })

  last_levy = lines.sum(line => line.last_total)
  neutral_rate = first_rate(budget, it => plain_levy(budget, it) >= last_levy.units)
  revenue = plain_revenue(budget, rate)
  Report {
    budget,
    answer,
    unlimited: plain_answer(budget, plain_levy(budget, highest_rate)),
    neutral_rate: neutral_rate.map(it => Mills.units(it)),
    uncapped_rate: Mills.units(uncapped_rate),
    uncapped_levy: Usd.units(plain_uncapped_levy(budget, uncapped_rate)),
    lines,
    last_levy,
    levy: Usd.units(plain_levy(budget, rate)),
    revenue: Usd.units(revenue),
  }
}

fn plain_answer(budget: Budget, most: Int) -> Answer {
  rate = first_rate(budget, it => will_do(budget, plain_levy(budget, it), most)) else never
  shortfall = max(budget.target.units - plain_revenue(budget, rate), 0)
  Answer { rate: Mills.units(rate), shortfall: Usd.units(shortfall) }
}

// A levy will do if it meets the target, or is the `most` that can be levied.
fn will_do(budget: Budget, levy: Int, most: Int) -> Bool {
  plain_collected(budget, levy) >= budget.target.units or levy >= most
}
