// The property whose bill is shown for a group.
import ./group { Group }
import ./parcel { Parcel }
import ./property { Property }
import ./terms { Terms }

// It has a number if it's a parcel.
pub data Sample { number: Text?, property: Property }

// A loaded group's is the middle parcel by new value, of those that were billed last year if any
// was. Ties are in the file's order, and of two middle ones it's the earlier.
pub fn Sample.of(group: Group, terms: Terms) -> Sample {
  claim group.properties().has(result.property)
  claim if group.members is :loaded(own) {
    any parcel in own.value {
      result.number == parcel.number and result.property == group.property_of(parcel)
    }
  }

  claim if result.property.last_bill(terms) == 0 {
    every it in group.properties() { it.last_bill(terms) == 0 }
  }

  match group.members {
    :typed(alike) => Sample { number: none, property: alike.figures.under(group.cap) }
    :loaded(parcels) => {
      billed = parcels.value.filter(parcel => group.property_of(parcel).last_bill(terms) > 0)
      middle = middle_of(if billed.is_empty() { parcels.value } else { billed })
      Sample { number: middle.number, property: group.property_of(middle) }
    }
  }
}

fn middle_of(parcels: [Parcel]) -> Parcel {
  require parcels.size > 0
  claim parcels.has(result)

  // Fewer than half of them are worth less, and no more than half are worth more.
  claim parcels.count(it => it.now.value < result.now.value) <= (parcels.size - 1) / 2
  claim parcels.count(it => it.now.value > result.now.value) <= parcels.size / 2

  ranked = parcels.sorted_by(parcel => parcel.now.value)
  at = (ranked.size - 1) / 2
  ranked[at]
}
