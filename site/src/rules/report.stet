// Everything that the page says about a budget, worked out in one place.
import ./amounts { Cap, Rate, Usd, max_amount, max_rate }
import ./bill { Bill }
import ./budget { Answer, Budget }
import ./group { Group, max_count, max_groups, minimum_never_lowers }
import ./sample { Sample }
import ./tax_base { full_levy_fills_each_bill, gaps_add_up, levy_never_falls }
import ./terms { Terms }

// One group at the answer's rate. `bill` is its sample's. `shift` is how much more the group pays
// than it would if nobody had a cap, and the rate were set to raise the same sum.
pub data Line {
  group: Group,
  sample: Sample,
  bill: Bill,
  last_total: Usd,
  total: Usd,
  shift: Usd,
  cap_rate: Rate?,
}

fn Line.of(group: Group, budget: Budget, rate: Rate, uncapped_rate: Rate) -> Line {
  spec terms = budget.base.terms()
  claim result.group == group and result.sample == Sample.of(group, terms)
  claim result.bill == Bill.of(result.sample.property, terms, rate)
  claim result.last_total == group.last_total(terms) and result.total == group.total(terms, rate)
  claim result.shift == result.total - group.uncapped_total(terms, uncapped_rate)
  claim result.cap_rate == budget.cap_rate(group)
  claim result.cap_rate is none or group.uncapped_total(terms, max_rate) > 0
  claim if result.bill.last == 0 {
    result.total == group.uncapped_total(terms, rate) and result.cap_rate is none
  }

  claim if group.members is :typed(alike) {
    result.total == result.bill.due * alike.count
      and result.last_total == result.bill.last * alike.count
  }

  base = budget.base
  total = group.total(base.terms(), rate)
  sample = Sample.of(group, base.terms())
  Line {
    group,
    sample,
    bill: Bill.of(sample.property, base.terms(), rate),
    last_total: group.last_total(base.terms()),
    total,
    shift: total - group.uncapped_total(base.terms(), uncapped_rate),
    cap_rate: budget.cap_rate(group),
  }
}

pub fn Line.is_capped_at(self, rate: Rate) -> Bool { @cap_rate is some(from) and from <= rate }

pub type Lines = List<Line> where it.size <= max_groups

// `unlimited` is what the answer would be with no ceiling.
pub data Report {
  budget: Budget,
  answer: Answer,
  unlimited: Answer,
  neutral_rate: Rate?,
  uncapped_rate: Rate,
  uncapped_levy: Usd,
  lines: Lines,
  last_levy: Usd,
  levy: Usd,
  revenue: Usd,
}

pub fn Report.terms(self) -> Terms { @budget.base.terms() }

pub fn Report.of(budget: Budget) -> Report {
  // Every budget gets a report, so the claims below leave none out.
  claim never panics
  claim terminates

  spec groups = budget.base.groups
  spec terms = budget.base.terms()
  spec rate = result.answer.rate
  claim result.budget == budget
  claim result.answer == budget.solve() and result.neutral_rate == budget.neutral_rate()
  claim result.unlimited == budget.without_ceiling().solve()

  // The sums are those of the rate that's announced.
  claim result.levy == budget.base.levy(rate) and result.last_levy == budget.base.last_levy()
  claim result.revenue == amounts.collected(result.levy, budget.collection)
  claim result.answer.shortfall == max(budget.target - result.revenue, 0)

  // Every group has its line, and their totals add up to the levy to the cent, in both years.
  claim result.lines.size == groups.size
  claim every i in 0..groups.size { result.lines[i].group == groups[i] }
  claim result.lines.sum(line => line.total) == result.levy
  claim result.lines.sum(line => line.last_total) == result.last_levy

  // Each bill is at the announced rate, and is set beside the one that its cap starts from.
  claim every line in result.lines { line.sample == Sample.of(line.group, terms) }
  claim every line in result.lines { line.bill == Bill.of(line.sample.property, terms, rate) }

  claim every line in result.lines { line.bill.due == line.sample.property.bill(terms, rate) }

  claim every line in result.lines { line.bill.last == line.sample.property.last_bill(terms) }

  // A taxed group is marked as capped at just those rates at which its bills are at their limit.
  claim every line in result.lines { line.cap_rate == budget.cap_rate(line.group) }
  claim every line in result.lines {
    every other: Rate {
      if budget.can_quote(other) {
        line.is_capped_at(other) == line.group.is_at_cap(terms, other)
      }
    }
  }

  // A cap is never given the credit for a bill that the highest rate would leave at nothing.
  claim every line in result.lines {
    line.cap_rate is none or line.group.uncapped_total(terms, max_rate) > 0
  }

  // Each total is made of its properties' own bills, and none of those breaks the group's cap.
  claim every line in result.lines {
    line.total == line.group.properties().sum(it => it.bill(terms, rate)) * line.group.copies()
  }

  claim every line in result.lines {
    line.last_total == line.group.properties().sum(it => it.last_bill(terms)) * line.group.copies()
  }

  claim every line in result.lines {
    if line.group.cap is some(cap) {
      every it in line.group.properties() {
        is_within_cap(it.last_bill(terms), it.bill(terms, rate), cap)
      }
    }
  }

  // A typed group's totals are made of the bill that's shown.
  claim every line in result.lines {
    if line.group.members is :typed(alike) {
      line.total == line.bill.due * alike.count and line.last_total == line.bill.last * alike.count
    }
  }

  // A group that paid nothing last year pays its full share, and is never marked as capped.
  claim every line in result.lines {
    if line.bill.last == 0 {
      line.total == line.group.uncapped_total(terms, rate) and line.cap_rate is none
    }
  }

  // What the caps move is the gap between a group's total and what it would pay without them.
  claim result.uncapped_rate == budget.uncapped_rate()
  claim result.uncapped_levy == budget.base.uncapped_levy(result.uncapped_rate)
  claim result.lines.sum(line => line.shift) == result.levy - result.uncapped_levy
  claim every line in result.lines {
    line.shift == line.total - line.group.uncapped_total(terms, result.uncapped_rate)
  }

  // Only a group whose own bills are held down is said to gain by the caps, and if nobody's are,
  // nobody is said to pay for them.
  claim every line in result.lines {
    line.shift >= 0 or line.total < line.group.uncapped_total(terms, rate)
  }

  claim if result.lines.all(line => line.total == line.group.uncapped_total(terms, rate)) {
    every line in result.lines { line.shift == 0 }
  }

  answer = budget.solve()
  uncapped_rate = budget.uncapped_rate()
  lines = budget.base.groups.map(group => Line.of(group, budget, answer.rate, uncapped_rate))
  prove lines.sum(line => line.shift)
    == groups.sum(it => it.total(terms, answer.rate) - it.uncapped_total(terms, uncapped_rate))
  proof gaps_add_up(budget.base, answer.rate, uncapped_rate)

  Report {
    budget,
    answer,
    unlimited: budget.without_ceiling().solve(),
    neutral_rate: budget.neutral_rate(),
    uncapped_rate,
    uncapped_levy: budget.base.without_caps().levy(uncapped_rate),
    lines,
    last_levy: budget.base.last_levy(),
    levy: budget.base.levy(answer.rate),
    revenue: budget.revenue(answer.rate),
  }
}

// A property that paid nothing last year has no cap to break.
pub spec fn is_within_cap(last: Usd, due: Usd, cap: Cap) -> Bool {
  last == 0 or due.units * 10_000 <= last.units * (10_000 + cap.units)
}

// How many properties were billed last year, how many of those pay more now, and how many others
// get a first bill.
pub data Tally { billed: Int, rising: Int, first: Int }

fn Tally.of(group: Group, terms: Terms, rate: Rate) -> Tally {
  spec all = group.properties()
  claim result.billed == all.count(it => it.last_bill(terms) > 0) * group.copies()
  claim result.rising
    == all.count(it => 0 < it.last_bill(terms) < it.bill(terms, rate)) * group.copies()
  claim result.first
    == all.count(it => it.last_bill(terms) == 0 and it.bill(terms, rate) > 0) * group.copies()
  claim 0 <= result.rising <= result.billed <= max_count and 0 <= result.first <= max_count
  claim (result.rising == 0) == none_rises(group, terms, rate)
  claim (result.rising == result.billed) == each_rises(group, terms, rate)

  Tally {
    billed: group.count_where(it => it.last_bill(terms) > 0),
    rising: group.count_where(it => 0 < it.last_bill(terms) < it.bill(terms, rate)),
    first: group.count_where(it => it.last_bill(terms) == 0 and it.bill(terms, rate) > 0),
  }
}

spec fn none_rises(group: Group, terms: Terms, rate: Rate) -> Bool {
  every it in group.properties() {
    it.last_bill(terms) == 0 or it.bill(terms, rate) <= it.last_bill(terms)
  }
}

spec fn each_rises(group: Group, terms: Terms, rate: Rate) -> Bool {
  every it in group.properties() {
    it.last_bill(terms) == 0 or it.bill(terms, rate) > it.last_bill(terms)
  }
}

pub fn Report.tally(self) -> Tally {
  claim never panics
  claim terminates

  spec terms = @terms()
  spec rate = @answer.rate
  claim result.billed == @lines.sum(line => Tally.of(line.group, terms, rate).billed)
  claim result.rising == @lines.sum(line => Tally.of(line.group, terms, rate).rising)
  claim result.first == @lines.sum(line => Tally.of(line.group, terms, rate).first)

  // "No bill rises" and "every bill rises" are only said when they're so of last year's payers.
  claim (result.rising == 0) == every line in @lines { none_rises(line.group, terms, rate) }
  claim (result.rising == result.billed)
    == every line in @lines { each_rises(line.group, terms, rate) }

  tallies = @lines.map(line => Tally.of(line.group, @terms(), @answer.rate))
  prove every tally in tallies {
    0 <= tally.rising <= max_count
      and 0 <= tally.first <= max_count
      and 0 <= tally.billed <= max_count
  }

  Tally {
    billed: tallies.sum(tally => tally.billed),
    rising: tallies.sum(tally => tally.rising),
    first: tallies.sum(tally => tally.first),
  }
}

// How many bills are higher than they'd be at the same rate with no minimum, and by how much in
// all. What the minimum asks and a cap takes off again isn't a raise.
pub data Raises { bills: Int, total: Usd }

fn Raises.of(group: Group, terms: Terms, rate: Rate) -> Raises {
  claim result.bills
    == group.properties().count(it => it.bill(terms, rate) > it.bill(terms.without_minimum(), rate))
      * group.copies()
  claim result.total == group.total(terms, rate) - group.total(terms.without_minimum(), rate)
  claim 0 <= result.bills <= max_count and 0 <= result.total <= max_amount
  claim (result.bills == 0) == (result.total == 0)

  proof minimum_never_lowers(group, terms, rate)

  // Most budgets have no minimum, and a large roll takes a while to go through.
  if terms.minimum == 0 { return Raises { bills: 0, total: 0 } }

  without = terms.without_minimum()
  Raises {
    bills: group.count_where(it => it.bill(terms, rate) > it.bill(without, rate)),
    total: group.total(terms, rate) - group.total(without, rate),
  }
}

pub fn Report.raises(self) -> Raises {
  claim never panics
  claim terminates

  spec base = @budget.base
  spec rate = @answer.rate
  claim result.bills == base.groups.sum(it => Raises.of(it, @terms(), rate).bills)
  claim result.total == base.levy(rate) - base.without_minimum().levy(rate)

  // The sentence is only left out if the minimum adds nothing to the levy.
  claim (result.bills == 0) == (result.total == 0)

  raises = @budget.base.groups.map(group => Raises.of(group, @terms(), @answer.rate))
  prove every it in raises { 0 <= it.bills <= max_count and 0 <= it.total <= max_amount }
  Raises { bills: raises.sum(it => it.bills), total: raises.sum(it => it.total) }
}

pub fn Report.is_held_by_ceiling(self) -> Bool { @unlimited.shortfall < @answer.shortfall }

// What the page says of the ceiling is true of the rates above it.
pub proof fn ceiling_is_rightly_blamed(budget: Budget) {
  spec report = Report.of(budget)
  spec needed = report.unlimited.rate

  // It's named just when there's a shortfall, and a rate that it forbids would bring in more.
  claim report.is_held_by_ceiling()
    == (report.revenue < budget.target and report.revenue < budget.revenue(max_rate))
  claim if report.is_held_by_ceiling() { budget.ceiling is some(ceiling) and needed > ceiling }

  // It gets all of the blame just when some rate would meet the target, and the lowest is given.
  claim (report.obstacle() is none) == (budget.revenue(max_rate) >= budget.target)
  claim if report.obstacle() is none {
    budget.can_quote(needed) and budget.revenue(needed) >= budget.target
  }

  claim if report.obstacle() is none {
    every other: Rate {
      if other < needed and budget.can_quote(other) { budget.revenue(other) < budget.target }
    }
  }

  // A ceiling that isn't named costs the city nothing, and one that's never reached changes
  // nothing.
  claim report.is_held_by_ceiling() or report.answer.shortfall == report.unlimited.shortfall
  claim if budget.allows(needed) { report.answer == report.unlimited }

  levy_never_falls(budget.base, needed, max_rate)
  levy_never_falls(budget.base, report.answer.rate, max_rate)
  levy_never_falls(budget.base, needed, budget.highest_rate())
}

// What would keep a target out of reach even with no ceiling. With `too_little_value`, some bills
// never meet a cap, but have taken the whole of their taxable value. With `more_than_caps`, every
// bill meets its cap, but lifting the caps wouldn't be enough.
pub type Obstacle = nothing_to_tax | caps | more_than_caps | too_little_value

pub fn Report.obstacle(self) -> Obstacle? {
  claim never panics
  claim terminates

  if @unlimited.shortfall == 0 { return none }

  taxed = @lines.filter(line => line.group.is_taxed())
  if taxed.is_empty() { return :nothing_to_tax }
  if not taxed.all(line => line.is_capped_at(max_rate)) { return :too_little_value }
  if @budget.is_reachable_without_caps(max_rate) { :caps } else { :more_than_caps }
}

// What the page says of an obstacle is true of the bills at the rate that it names.
pub proof fn obstacle_is_real(budget: Budget) {
  spec report = Report.of(budget)
  spec terms = budget.base.terms()
  spec rate = report.unlimited.rate

  // Every shortfall has a cause, and no cause is given without one.
  claim (report.obstacle() is none and not report.is_held_by_ceiling())
    == (report.revenue >= budget.target)

  claim if report.obstacle() is some(obstacle) {
    (obstacle == :nothing_to_tax) == report.lines.all(line => not line.group.is_taxed())
  }

  claim if report.obstacle() is some(:caps | :more_than_caps) {
    every line in report.lines {
      every it in line.group.properties() { it.now.taxable() == 0 or it.is_at_cap(terms, rate) }
    }
  }

  // The caps only get the blame if the target could be met without them.
  spec most_without_caps = budget.base.uncapped_levy(max_rate).units * budget.collection.units
  claim if report.obstacle() == :caps { most_without_caps >= budget.target.units * 10_000 }
  claim if report.obstacle() == :more_than_caps { most_without_caps < budget.target.units * 10_000 }

  claim if report.obstacle() == :too_little_value {
    every line in report.lines {
      every it in line.group.properties() {
        it.bill(terms, rate) == it.now.taxable() or it.is_at_cap(terms, rate)
      }
    }
  }

  claim if report.obstacle() == :too_little_value {
    any line in report.lines {
      any it in line.group.properties() { it.now.taxable() > 0 and not it.is_at_cap(terms, rate) }
    }
  }

  prove budget.can_quote(max_rate)
  prove every line in report.lines {
    line.is_capped_at(max_rate) == line.group.is_at_cap(terms, max_rate)
  }

  prove if report.obstacle() == :too_little_value {
    any line in report.lines {
      line.group.is_taxed() and not line.group.is_at_cap(terms, max_rate)
    }
  }

  prove every line in report.lines {
    if line.group.is_at_cap(terms, rate) { line.group.is_at_cap(terms, max_rate) }
  }

  if report.unlimited.shortfall > 0 { full_levy_fills_each_bill(budget.base, rate) }
}
