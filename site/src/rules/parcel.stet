// The properties that come from the assessor's roll.
import ./amounts { Amount, max_amount }
import ./property { Assessment, Figures }

pub const max_parcels = 50_000

// `row` is where it stood in the file. The rest are as in `Figures`, but a parcel holds them
// itself, since one more record to go through makes the largest roll about a tenth slower.
pub data Parcel {
  number: Text,
  row: Int,
  before: Assessment,
  now: Assessment,
  billed: Amount? = none,
}

// It's saved without its fields' names, so that the largest roll fits in a browser's storage.
pub Parcel is StandIn {
  fn stand_in(self) -> (Text, Int, Amount, Amount, Amount, Amount, Amount?) {
    (@number, @row, @before.value, @before.exemption, @now.value, @now.exemption, @billed)
  }

  fn from_stand_in(take saved: (Text, Int, Amount, Amount, Amount, Amount, Amount?)) -> Parcel? {
    (number, row, old_value, old_exemption, value, exemption, billed) = saved
    before = Assessment { value: old_value, exemption: old_exemption }
    Parcel { number, row, before, now: Assessment { value, exemption }, billed }
  }
}

pub fn Parcel.new(number: Str, row: Int, figures: Figures) -> Parcel {
  Parcel { number, row, before: figures.before, now: figures.now, billed: figures.billed }
}

// A group's parcels are in the file's order, and have the limits that a typed group has.
pub type Parcels = List<Parcel>
  where 1 <= it.size <= max_parcels
    and it.sum(parcel => i128(parcel.before.value.units)) <= max_amount.units
    and it.sum(parcel => i128(parcel.now.value.units)) <= max_amount.units
    and it.sum(parcel => i128((parcel.billed else 0).units)) <= max_amount.units
