// Cities that are drawn at random. Stet's own generated budgets lean toward the extremes, where few
// caps are met partway up.
import random { Rng }
import ./model { plain_revenue }
import ./rules/amounts { Mills, Percent, Rate, Usd }
import ./rules/budget { Budget, Precision, Unit }
import ./rules/group { Alike, Count, Group, GroupId }
import ./rules/parcel { Parcel }
import ./rules/property { Assessment, Figures, Property }
import ./rules/tax_base { TaxBase }

// A city that could be real, with every kind of entry in play. Its target is within a cent of what
// some rate brings in, which is often the highest.
pub fn drawn_city(seed: u32) -> Budget {
  var rng = random.new(seed)
  groups = List.filled_by(1 + rng.below(6), id => {
    count = 1 + rng.below(3000)
    drawn_group(edit rng, id, "Ward {id}", count)
  })

  drawn_budget(edit rng, groups)
}

// The same, with a few loaded groups whose parcels are mixed in the file, and perhaps a typed one.
pub fn drawn_roll(seed: u32) -> Budget {
  var rng = random.new(seed)
  var parcels = List.filled(1 + rng.below(3), List<Parcel>())
  for i in 0..parcels.size + rng.below(10) {
    var property = drawn_property(edit rng)

    // Some values are the same, so that the middle parcel is often one of a tie.
    if rng.below(3) == 0 { property.now.value = 300_000 }
    Property { before, now, billed, .. } = property
    id = if i < parcels.size { i } else { rng.below(parcels.size) }
    parcels[id].push(Parcel { number: "0{100 - i}", row: i + 2, before, now, billed })
  }

  var groups = List.filled_by(parcels.size, id => {
    cap = drawn_property(edit rng).cap
    Group { id, name: "Ward {id}", cap, members: :loaded(Frozen.of(parcels[id])) }
  })

  if rng.below(3) == 0 { groups.push(drawn_group(edit rng, 7, "Wharf", 3)) }
  drawn_budget(edit rng, groups)
}

fn drawn_group(edit rng: Rng, id: GroupId, name: Str, count: Count) -> Group {
  Property { before, now, cap, billed } = drawn_property(edit rng)
  Group {
    id,
    name,
    cap,
    members: :typed(Alike { count, figures: Figures { before, now, billed } }),
  }
}

fn drawn_budget(edit rng: Rng, groups: List<Group>) -> Budget {
  var budget = Budget {
    name: "Chance",
    target: 0,
    collection: Percent.units(10_000 - rng.below(2) * rng.below(10_000)),
    precision: Precision { unit: Unit.all[rng.below(2)], places: rng.below(7) },
    base: TaxBase { last_rate: Mills.units(rng.below(30_000_000)), groups },
  }

  // These minimums are as large as many of the bills, so that they often run into caps.
  if rng.below(2) == 0 { budget.base.minimum = Usd.units(rng.below(500_000)) }

  rate = if rng.below(4) == 0 { 1_000_000_000 } else { rng.below(30) * 1_000_000 }
  budget.target = Usd.units(max(plain_revenue(budget, rate) + rng.below(3) - 1, 0))
  if rng.below(2) == 0 { budget.ceiling = drawn_ceiling(edit rng, rate) }
  budget
}

// It's often within a millionth of a mill of the rate that the target was drawn from.
fn drawn_ceiling(edit rng: Rng, rate: Int) -> Rate {
  units = if rng.below(2) == 0 { rate + rng.below(3) - 1 } else { rng.below(30_000_000) }
  Mills.units(units.clamp(0, 1_000_000_000))
}

fn drawn_property(edit rng: Rng) -> Property {
  var property = Property { before: drawn_assessment(edit rng), now: drawn_assessment(edit rng) }
  if rng.below(4) > 0 { property.cap = Percent.units(rng.below(2500)) }
  if rng.below(4) == 0 { property.billed = Usd.units(rng.below(900_000)) }
  if rng.below(12) == 0 { property.billed = Usd.units(rng.below(2)) }
  if rng.below(12) == 0 { property.before.value = 0 }
  if rng.below(12) == 0 {
    property.now = Assessment { value: Usd.units(rng.below(500_000)) }
  }

  property
}

fn drawn_assessment(edit rng: Rng) -> Assessment {
  value = Usd.units(rng.below(60_000_000))
  Assessment { value, exemption: Usd.units(rng.below(2) * rng.below(20_000_000)) }
}
