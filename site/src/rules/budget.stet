// All that the analyst enters, and the rates that follow from it.
import json { Json }
import ./amounts { Amount, Collection, Mills, Rate, Usd, collected, levy_needed, max_rate }
import ./group { Group, full_total_meets_cap, total_never_falls }
import ./tax_base {
  TaxBase, Step, caps_never_add, idle_caps_take_nothing, is_on_step, levy_never_falls,
  minimum_never_lowers_levy,
}

// How a rate is quoted. A rate of 1 in a unit is `mills` mills.
pub table Unit | label: Str   | mills: Int {
  per_thousand | "per $1,000" | 1
  per_hundred  | "per $100"   | 10
}

Unit is Json

pub type Places = Int where 0 <= it <= 6
pub data Precision is Json { unit: Unit = :per_thousand, places: Places = 3 }

table last_digit(places: Places) -> Mills {
  0 => 1
  1 => 0.1
  2 => 0.01
  3 => 0.001
  4 => 0.0001
  5 => 0.00001
  6 => 0.000001
}

pub fn Precision.step(self) -> Step {
  // It's 1 in the last place of a quoted rate. A dollar per $100 is 10 mills.
  claim result.units * pow10(@places) == if @unit == :per_hundred { 10_000_000 } else { 1_000_000 }

  last_digit(@places) * @unit.mills
}

// `target` is the revenue that has to be collected, and `ceiling` the highest rate allowed by law.
pub data Budget {
  name: Text,
  target: Amount,
  collection: Collection,
  precision: Precision = Precision {},
  base: TaxBase,
  ceiling: Rate? = none,
}

pub Budget is Json { base as "roll" }

// What's expected to be collected at a rate.
pub fn Budget.revenue(self, rate: Rate) -> Usd {
  spec expected = @base.levy(rate).units * @collection.units
  claim result.units * 10_000 <= expected < (result.units + 1) * 10_000

  collected(@base.levy(rate), @collection)
}

pub spec fn Budget.can_quote(self, rate: Rate) -> Bool { is_on_step(rate, @precision.step()) }

pub spec fn Budget.allows(self, rate: Rate) -> Bool {
  @can_quote(rate) and rate <= (@ceiling else max_rate)
}

// The ceiling may have more decimals than a rate that's adopted, so this can be below it.
pub fn Budget.highest_rate(self) -> Rate {
  claim @allows(result)
  claim every other: Rate {
    if @allows(other) { other <= result }
  }

  claim if @ceiling is none { result == max_rate }

  step = @precision.step()
  step * ((@ceiling else max_rate).units / step.units)
}

pub fn Budget.without_ceiling(self) -> Budget { Budget { ..self, ceiling: none } }

// The levy that meets the target, or the most that may be levied if that's less.
fn Budget.levy_sought(self) -> Usd {
  min(levy_needed(@target, @collection), @base.levy(@highest_rate()))
}

// `shortfall` is zero if the rate meets the target.
pub data Answer { rate: Rate, shortfall: Usd }

// The lowest allowed rate that meets the target. If none does, it's the lowest that levies as much
// as any of them.
pub fn Budget.solve(self) -> Answer {
  claim @allows(result.rate)
  claim if @ceiling is some(ceiling) { result.rate <= ceiling }
  claim result.shortfall == max(@target - @revenue(result.rate), 0)

  // If the target is met, every lower rate at this precision would miss it.
  claim if result.shortfall == 0 {
    every other: Rate {
      if other < result.rate and @can_quote(other) { @revenue(other) < @target }
    }
  }

  // If there's a shortfall, no rate up to the highest allowed would make it smaller.
  claim if result.shortfall > 0 {
    every other: Rate {
      other > @highest_rate() or @revenue(other) <= @revenue(result.rate)
    }
  }

  // Nor would any of them levy a cent more, even one that's lost in collection.
  claim if result.shortfall > 0 { @base.levy(result.rate) == @base.levy(@highest_rate()) }

  // Either way, the rate is never higher than it has to be for what it levies.
  claim every other: Rate {
    if other < result.rate and @can_quote(other) { @base.levy(other) < @base.levy(result.rate) }
  }

  prove every lower: Rate, higher: Rate {
    if lower <= higher { @base.levy(lower) <= @base.levy(higher) }
  } by {
    levy_never_falls(@base, lower, higher)
  }

  rate = @base.lowest_rate(@precision.step(), @levy_sought()) else never
  Answer { rate, shortfall: max(@target - @revenue(rate), 0) }
}

// A minimum never costs the city anything, and never puts up the rate that meets its target.
pub proof fn minimum_never_raises_rate(budget: Budget) {
  spec without = Budget { ..budget, base: budget.base.without_minimum() }
  claim budget.solve().shortfall <= without.solve().shortfall
  claim if without.solve().shortfall == 0 { budget.solve().rate <= without.solve().rate }

  // The rate that would be set without it is still allowed, and levies at least as much.
  minimum_never_lowers_levy(budget.base, without.solve().rate)
}

// The lowest rate that levies as much as last year, after this year's exemptions, minimum and caps.
// It's only a comparison, and may be over the ceiling.
pub fn Budget.neutral_rate(self) -> Rate? {
  spec last_levy = @base.last_levy()
  claim if result is some(rate) { @can_quote(rate) and @base.levy(rate) >= last_levy }
  claim if result is some(rate) {
    every other: Rate {
      if other < rate and @can_quote(other) { @base.levy(other) < last_levy }
    }
  }

  claim if result is none {
    every other: Rate { @base.levy(other) < last_levy }
  }

  prove every other: Rate { @base.levy(other) <= @base.levy(max_rate) }

  @base.lowest_rate(@precision.step(), @base.last_levy())
}

// The lowest rate that would meet the target if nobody had a cap or, under a shortfall, levy as
// much as the answer does.
pub fn Budget.uncapped_rate(self) -> Rate {
  claim @can_quote(result) and @is_matched_by(@base.uncapped_levy(result))
  claim every other: Rate {
    if other < result and @can_quote(other) { not @is_matched_by(@base.uncapped_levy(other)) }
  }

  // Caps never lower the rate, and only raise it if they hold some bill down.
  spec capped_rate = @solve().rate
  claim result <= capped_rate
  claim result == capped_rate or @base.is_held_down(capped_rate)

  proof levy_never_falls(@base, @highest_rate(), max_rate)
  proof caps_never_add(@base, max_rate)
  rate = @base.without_caps().lowest_rate(@precision.step(), @levy_sought())
    else panic("lifting the caps can't lower the levy")
  proof levy_never_falls(@base, capped_rate, @highest_rate())
  proof idle_caps_take_nothing(@base, rate, capped_rate)
  rate
}

// With no shortfall, it's just the answer that clearing every cap would give.
pub proof fn uncapped_rate_would_be_set(budget: Budget) {
  spec cleared = Budget { ..budget, base: budget.base.without_caps() }
  claim if budget.solve().shortfall == 0 {
    cleared.solve().rate == budget.uncapped_rate() and cleared.solve().shortfall == 0
  }
}

// Whether a levy does as well as the answer's.
spec fn Budget.is_matched_by(self, levy: Usd) -> Bool {
  if @solve().shortfall > 0 { return levy >= @base.levy(@solve().rate) }
  levy.units * @collection.units >= @target.units * 10_000
}

pub fn Budget.is_reachable_without_caps(self, rate: Rate) -> Bool {
  claim result == (@base.uncapped_levy(rate).units * @collection.units >= @target.units * 10_000)

  @base.without_caps().levy(rate) >= levy_needed(@target, @collection)
}

// The lowest rate at which all of a group's taxed properties are at their cap, or none if they
// never are.
pub fn Budget.cap_rate(self, group: Group) -> Rate? {
  claim if result is some(rate) { @can_quote(rate) }

  // Its bills are at their limit from this rate on, and at no rate below it.
  claim every other: Rate {
    if @can_quote(other) {
      group.is_at_cap(@base.terms(), other) == (result is some(rate) and rate <= other)
    }
  }

  spec terms = @base.terms()
  prove every other: Rate {
    group.is_at_cap(terms, other)
      == (group.is_at_cap(terms, max_rate)
        and group.total(terms, other) == group.total(terms, max_rate))
  } by {
    full_total_meets_cap(group, terms, other)
  }

  prove every lower: Rate, higher: Rate {
    if lower <= higher { group.total(terms, lower) <= group.total(terms, higher) }
  } by {
    total_never_falls(group, terms, lower, higher)
  }

  if not group.is_at_cap(@base.terms(), max_rate) { return none }
  alone = TaxBase { last_rate: @base.last_rate, groups: [group], minimum: @base.minimum }
  prove every other: Rate { alone.levy(other) == group.total(terms, other) }
  alone.lowest_rate(@precision.step(), alone.levy(max_rate))
}
