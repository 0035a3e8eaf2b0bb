// Every bill at one rate, in the order that they're passed on.
import ./amounts { Amount, Rate, Usd }
import ./group { Group, GroupId }
import ./parcel { Parcel }
import ./report { is_within_cap }
import ./tax_base { TaxBase }

// A parcel's bill, or with no parcel, the total of a typed group's. `held` is what the cap saves.
pub data Charge { id: GroupId, name: Text, parcel: Parcel?, last: Usd, due: Usd, held: Usd }

fn Charge.place(self) -> Int { @parcel?.row else Int.max_value() }

fn Charge.of_parcel(
  parcel: Parcel,
  group: Group,
  last_rate: Rate,
  rate: Rate,
  minimum: Amount,
) -> Charge {
  spec own = parcel.under(group.typical.cap)
  claim result.parcel == parcel and result.id == group.id and result.name == group.name
  claim result.last == own.last_bill(last_rate) and result.due == own.bill(last_rate, rate, minimum)
  claim result.due + result.held == own.asked(rate, minimum) and result.held >= 0
  claim if group.typical.cap is some(cap) { is_within_cap(result.last, result.due, cap) }

  property = parcel.under(group.typical.cap)
  (last, due) = (property.last_bill(last_rate), property.bill(last_rate, rate, minimum))
  held = property.asked(rate, minimum) - due
  Charge { id: group.id, name: group.name, parcel, last, due, held }
}

fn charges_of(group: Group, last_rate: Rate, rate: Rate, minimum: Amount) -> List<Charge> {
  claim every charge in result { charge.id == group.id and charge.name == group.name }
  claim result.sum(charge => charge.due) == group.total(last_rate, rate, minimum)
  claim result.sum(charge => charge.last) == group.last_total(last_rate)
  claim result.sum(charge => charge.held)
    == group.uncapped_total(rate, minimum) - group.total(last_rate, rate, minimum)

  // A loaded group has one charge for each parcel, and a typed group has one in all.
  claim if group.parcels is some(own) {
    result == own.value.map(parcel => Charge.of_parcel(parcel, group, last_rate, rate, minimum))
  } else {
    result.size == 1 and result[0].parcel is none
  }

  if group.parcels is some(parcels) {
    return parcels.value.map(parcel => Charge.of_parcel(parcel, group, last_rate, rate, minimum))
  }

  (last, due) = (group.last_total(last_rate), group.total(last_rate, rate, minimum))
  held = group.uncapped_total(rate, minimum) - due
  [Charge { id: group.id, name: group.name, parcel: none, last, due, held }]
}

// The parcels come in their file's order, and then the typed groups in theirs.
pub fn charges(base: TaxBase, rate: Rate) -> List<Charge> {
  // Nobody is left out or billed twice, and the bills add up to the levy to the cent, in both
  // years.
  claim is_permutation(
    result,
    base.groups.flat_map(it => charges_of(it, base.last_rate, rate, base.minimum)),
  )
  claim result.sum(charge => charge.due) == base.levy(rate)
  claim result.sum(charge => charge.last) == base.last_levy()
  claim every i in 1..result.size { result[i - 1].place() <= result[i].place() }

  var all = List<Charge>()
  for at, group in base.groups {
    invariant all
      == base.groups[..at].flat_map(it => charges_of(it, base.last_rate, rate, base.minimum))
    invariant all.sum(charge => charge.due)
      == base.groups[..at].sum(it => it.total(base.last_rate, rate, base.minimum))
    invariant all.sum(charge => charge.last)
      == base.groups[..at].sum(it => it.last_total(base.last_rate))

    all.append(charges_of(group, base.last_rate, rate, base.minimum))
  }

  all.sort_by(charge => charge.place())
  all
}
