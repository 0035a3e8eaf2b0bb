// The tax base: every group, and what they pay together at a given rate.
import json { Json }
import ./amounts { Amount, Rate, Usd, max_rate }
import ./curve { Curve }
import ./group {
  Group, GroupId, Groups, cap_never_adds, full_total_fills_each_bill, max_groups,
  minimum_never_lowers, total_never_falls,
}
import ./parcel { Parcel }
import ./terms { Terms }

// The gap between one rate that could be adopted and the next.
pub type Step = Rate where it > 0 and max_rate.units % it.units == 0

// `minimum` is this year's minimum bill, which is zero if there's none.
pub data TaxBase is Json { last_rate: Rate, groups: Groups, minimum: Amount = 0 }

pub fn TaxBase.terms(self) -> Terms {
  claim result.last_rate == @last_rate and result.minimum == @minimum

  Terms { last_rate: @last_rate, minimum: @minimum }
}

pub fn TaxBase.free_id(self) -> GroupId? {
  for id in 0..max_groups {
    if @groups.all(group => group.id != id) { return id }
  }

  none
}

pub fn TaxBase.has_parcels(self) -> Bool { @groups.any(group => group.is_loaded()) }

pub fn TaxBase.find(self, number: Str) -> (Group, Parcel)? {
  claim if result is some((group, parcel)) {
    @groups.has(group)
      and group.members is :loaded(own)
      and own.value.has(parcel)
      and parcel.number == number
  }

  claim if result is none {
    every group in @groups {
      if group.members is :loaded(own) { own.value.all(parcel => parcel.number != number) }
    }
  }

  for group in @groups {
    :loaded(own) = group.members else continue
    if own.value.first_where(parcel => parcel.number == number) is some(parcel) {
      return (group, parcel)
    }
  }

  none
}

pub fn TaxBase.first_named(self, name: Str) -> read Group? {
  @groups.first_where(it => it.name == name)
}

// Each of the new groups takes the cap of the first old one with its name, or else has none.
pub fn TaxBase.replaced_by(self, take groups: Groups) -> TaxBase {
  claim result.last_rate == @last_rate and result.minimum == @minimum
  claim result.groups.size == (old groups).size
  claim every i, group in result.groups {
    group.name == (old groups)[i].name and group.members == (old groups)[i].members
  }

  claim every group in result.groups { group.cap == @first_named(group.name)?.cap }

  for edit group in groups { group.cap = @first_named(group.name)?.cap }
  TaxBase { ..self, groups }
}

pub fn TaxBase.last_levy(self) -> Usd {
  claim result >= 0
  claim result
    == @groups.sum(group => group.properties().sum(it => it.last_bill(@terms())) * group.copies())

  @groups.sum(group => group.last_total(@terms()))
}

pub fn TaxBase.levy(self, rate: Rate) -> Usd {
  claim result >= 0
  claim result
    == @groups.sum(group => group.properties().sum(it => it.bill(@terms(), rate)) * group.copies())

  @groups.sum(group => group.total(@terms(), rate))
}

pub spec fn is_on_step(rate: Rate, step: Step) -> Bool { rate.units % step.units == 0 }

// A higher rate never levies less, which is what lets `lowest_rate` search by halves.
pub proof fn levy_never_falls(base: TaxBase, lower: Rate, higher: Rate) {
  claim if lower <= higher { base.levy(lower) <= base.levy(higher) }

  // It's so of each group, and so of their sum.
  prove every group in base.groups {
    if lower <= higher {
      group.total(base.terms(), lower) <= group.total(base.terms(), higher)
    }
  } by {
    total_never_falls(group, base.terms(), lower, higher)
  }
}

// If a rate levies all there is, then each property already pays all that it ever would.
pub proof fn full_levy_fills_each_bill(base: TaxBase, rate: Rate) {
  require base.levy(rate) == base.levy(max_rate)
  claim every group in base.groups {
    every it in group.properties() {
      it.bill(base.terms(), rate) == it.bill(base.terms(), max_rate)
    }
  }

  // No group pays more than at the highest rate, so none can pay less, and nor can any property.
  prove every group in base.groups {
    group.total(base.terms(), rate) <= group.total(base.terms(), max_rate)
  } by {
    total_never_falls(group, base.terms(), rate, max_rate)
  }

  prove every group in base.groups {
    group.total(base.terms(), rate) == group.total(base.terms(), max_rate)
  }

  prove every group in base.groups {
    every it in group.properties() {
      it.bill(base.terms(), rate) == it.bill(base.terms(), max_rate)
    }
  } by {
    full_total_fills_each_bill(group, base.terms(), rate)
  }
}

// The lowest multiple of `step` that levies at least `wanted`, or none if no rate does.
pub fn TaxBase.lowest_rate(self, step: Step, wanted: Usd) -> Rate? {
  claim if result is some(rate) { is_on_step(rate, step) and @levy(rate) >= wanted }
  claim if result is some(rate) {
    every other: Rate {
      if other < rate and is_on_step(other, step) { @levy(other) < wanted }
    }
  }

  claim (result is none) == (@levy(max_rate) < wanted)

  curves = @groups.map(group => Curve.of(group, @terms()))
  prove every rate: Rate { levy_of(curves, rate) == @levy(rate) }
  prove every lower: Rate, higher: Rate {
    if lower <= higher { @levy(lower) <= @levy(higher) }
  } by {
    levy_never_falls(self, lower, higher)
  }

  if levy_of(curves, max_rate) < wanted { return none }

  var low = 0, high = max_rate.units / step.units
  while low < high {
    invariant 0 <= low <= high <= max_rate.units / step.units
    invariant @levy(step * high) >= wanted
    invariant low == 0 or @levy(step * (low - 1)) < wanted

    middle = (low + high) / 2
    if levy_of(curves, step * middle) >= wanted { high = middle } else { low = middle + 1 }
  }

  step * high
}

fn levy_of(curves: [Curve], rate: Rate) -> Usd {
  require curves.size <= max_groups
  claim never panics

  curves.sum(curve => curve.total(rate))
}

// What would be levied if nobody had a cap.
pub spec fn TaxBase.uncapped_levy(self, rate: Rate) -> Usd {
  @groups.sum(group => group.uncapped_total(@terms(), rate))
}

// Whether some group pays less than is asked.
pub spec fn TaxBase.is_held_down(self, rate: Rate) -> Bool {
  @groups.any(group => group.total(@terms(), rate) < group.uncapped_total(@terms(), rate))
}

pub proof fn caps_never_add(base: TaxBase, rate: Rate) {
  claim base.levy(rate) <= base.uncapped_levy(rate)

  // It's so of each group, and so of their sum.
  prove every group in base.groups {
    group.total(base.terms(), rate) <= group.uncapped_total(base.terms(), rate)
  }
}

pub spec fn TaxBase.without_minimum(self) -> TaxBase { TaxBase { ..self, minimum: 0 } }

pub proof fn minimum_never_lowers_levy(base: TaxBase, rate: Rate) {
  claim base.levy(rate) >= base.without_minimum().levy(rate)

  // It's so of each group, and so of their sum.
  prove every group in base.groups {
    group.total(base.terms(), rate) >= group.total(base.terms().without_minimum(), rate)
  } by {
    minimum_never_lowers(group, base.terms(), rate)
  }
}

pub proof fn gaps_add_up(base: TaxBase, rate: Rate, uncapped_rate: Rate) {
  claim base.levy(rate) - base.uncapped_levy(uncapped_rate) == base.groups.sum(
    it => it.total(base.terms(), rate) - it.uncapped_total(base.terms(), uncapped_rate)
  )
}

// A cap that holds nothing down at one rate holds nothing down below it.
pub proof fn idle_caps_take_nothing(base: TaxBase, lower: Rate, higher: Rate) {
  claim if lower <= higher and not base.is_held_down(higher) {
    base.levy(lower) == base.uncapped_levy(lower)
  }

  prove every group in base.groups {
    if lower <= higher
        and group.total(base.terms(), higher) >= group.uncapped_total(base.terms(), higher) {
      group.total(base.terms(), lower) == group.uncapped_total(base.terms(), lower)
    }
  } by {
    cap_never_adds(group, base.terms(), higher)
    cap_never_adds(group, base.terms(), lower)
  }
}

pub fn TaxBase.without_caps(take self) -> TaxBase {
  claim every rate: Rate { result.levy(rate) == old @uncapped_levy(rate) }

  spec before = @groups
  for edit group in @groups { group = group.without_cap() }
  prove every rate: Rate {
    every it in before {
      it.without_cap().total(@terms(), rate) == it.uncapped_total(@terms(), rate)
    }
  }

  self
}
