// Every bill at one rate, in the order that they're passed on.
import ./amounts { Rate, Usd }
import ./group { Group, GroupId }
import ./parcel { Parcel }
import ./report { is_within_cap }
import ./tax_base { TaxBase }
import ./terms { Terms }

// A parcel's bill, or with no parcel, the total of a typed group's. `held` is what the cap saves.
pub data Charge { id: GroupId, name: Text, parcel: Parcel?, last: Usd, due: Usd, held: Usd }

fn Charge.place(self) -> Int { @parcel?.row else Int.max_value() }

fn Charge.of_parcel(parcel: Parcel, group: Group, terms: Terms, rate: Rate) -> Charge {
  spec own = group.property_of(parcel)
  claim result.parcel == parcel and result.id == group.id and result.name == group.name
  claim result.last == own.last_bill(terms) and result.due == own.bill(terms, rate)
  claim result.due + result.held == own.asked(terms, rate) and result.held >= 0
  claim if group.cap is some(cap) { is_within_cap(result.last, result.due, cap) }

  property = group.property_of(parcel)
  (last, due) = (property.last_bill(terms), property.bill(terms, rate))
  held = property.asked(terms, rate) - due
  Charge { id: group.id, name: group.name, parcel, last, due, held }
}

fn charges_of(group: Group, terms: Terms, rate: Rate) -> List<Charge> {
  claim every charge in result { charge.id == group.id and charge.name == group.name }
  claim result.sum(charge => charge.due) == group.total(terms, rate)
  claim result.sum(charge => charge.last) == group.last_total(terms)
  claim result.sum(charge => charge.held)
    == group.uncapped_total(terms, rate) - group.total(terms, rate)

  // A loaded group has one charge for each parcel, and a typed group has one in all.
  claim if group.members is :loaded(own) {
    result == own.value.map(parcel => Charge.of_parcel(parcel, group, terms, rate))
  } else {
    result.size == 1 and result[0].parcel is none
  }

  if group.members is :loaded(parcels) {
    return parcels.value.map(parcel => Charge.of_parcel(parcel, group, terms, rate))
  }

  (last, due) = (group.last_total(terms), group.total(terms, rate))
  held = group.uncapped_total(terms, rate) - due
  [Charge { id: group.id, name: group.name, parcel: none, last, due, held }]
}

// The parcels come in their file's order, and then the typed groups in theirs.
pub fn charges(base: TaxBase, rate: Rate) -> List<Charge> {
  // Nobody is left out or billed twice, and the bills add up to the levy to the cent, in both
  // years.
  claim is_permutation(result, base.groups.flat_map(it => charges_of(it, base.terms(), rate)))
  claim result.sum(charge => charge.due) == base.levy(rate)
  claim result.sum(charge => charge.last) == base.last_levy()
  claim every i in 1..result.size { result[i - 1].place() <= result[i].place() }

  var all = List<Charge>()
  for at, group in base.groups {
    invariant all == base.groups[..at].flat_map(it => charges_of(it, base.terms(), rate))
    invariant all.sum(charge => charge.due)
      == base.groups[..at].sum(it => it.total(base.terms(), rate))
    invariant all.sum(charge => charge.last)
      == base.groups[..at].sum(it => it.last_total(base.terms()))

    all.append(charges_of(group, base.terms(), rate))
  }

  all.sort_by(charge => charge.place())
  all
}
