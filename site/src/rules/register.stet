// Every bill at one rate, in the order that they're passed on.
import ./amounts { Rate, Usd, tax }
import ./group { Group, GroupId, Parcel }
import ./roll { Roll }

// A parcel's bill, or with no parcel, the total of a typed group's. `held` is what the cap saves.
pub data Charge { id: GroupId, name: Text, parcel: Parcel?, last: Usd, due: Usd, held: Usd }

fn Charge.of_parcel(parcel: Parcel, group: Group, last_rate: Rate, rate: Rate) -> Charge {
  property = parcel.under(group.typical.cap)
  (last, due) = (property.last_bill(last_rate), property.bill(last_rate, rate))
  held = tax(property.now.taxable(), rate) - due
  Charge { id: group.id, name: group.name, parcel, last, due, held }
}

fn charges_of(group: Group, last_rate: Rate, rate: Rate) -> List<Charge> {
  if group.parcels is some(parcels) {
    return parcels.value.map(parcel => Charge.of_parcel(parcel, group, last_rate, rate))
  }

  (last, due) = (group.last_total(last_rate), group.total(last_rate, rate))
  held = group.uncapped_total(rate) - due
  [Charge { id: group.id, name: group.name, parcel: none, last, due, held }]
}

// The parcels come in their file's order, and then the typed groups in theirs.
pub fn charges(roll: Roll, rate: Rate) -> List<Charge> {
  var all = roll.groups.flat_map(group => charges_of(group, roll.last_rate, rate))
  all.sort_by(charge => charge.parcel?.row else Int.max_value())
  all
}
