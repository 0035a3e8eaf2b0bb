// A group of like properties, and the bill that each of them gets.
import json { Json }
import ./amounts { Amount, Cap, Rate, Usd, max_amount, raised_by, tax }

pub const max_groups = 50

pub type GroupId = Int where 0 <= it < max_groups
pub type Count = Int where 1 <= it <= 10_000_000

// One property's value in one year, and how much of that is exempt.
pub data Assessment is Json { value: Amount = 0, exemption: Amount = 0 }

pub fn Assessment.taxable(self) -> Amount {
  claim result == max(@value - @exemption, 0)

  if @exemption >= @value { 0 } else { @value - @exemption }
}

// `billed` is last year's bill, for a property that didn't pay the plain rate, as when a cap was
// already holding it down.
pub data Property is Json {
  before: Assessment = Assessment {},
  now: Assessment = Assessment {},
  cap: Cap? = none,
  billed: Amount? = none,
}

pub fn Property.last_bill(self, last_rate: Rate) -> Amount {
  claim if @billed is some(entered) { result == entered }
  claim if @billed is none { result == tax(@before.taxable(), last_rate) }

  @billed else tax(@before.taxable(), last_rate)
}

// A property that paid nothing has no cap this year, since any cap would hold it at nothing.
pub fn Property.cap_in_force(self, last_rate: Rate) -> Cap? {
  if @last_bill(last_rate) == 0 { none } else { @cap }
}

// The highest bill that the cap allows, if one is in force.
pub fn Property.limit(self, last_rate: Rate) -> Usd? {
  claim (result is none) == (@cap is none or @last_bill(last_rate) == 0)
  claim if result is some(limit) and @cap is some(cap) {
    allowed = @last_bill(last_rate).units * (10_000 + cap.units)
    limit.units * 10_000 <= allowed < (limit.units + 1) * 10_000
  }

  raised_by(@last_bill(last_rate), try @cap_in_force(last_rate))
}

pub fn Property.bill(self, last_rate: Rate, rate: Rate) -> Amount {
  spec full = tax(@now.taxable(), rate)
  spec last = @last_bill(last_rate).units

  // No bill breaks its cap, even by part of a cent.
  claim if last > 0 and @cap is some(cap) { result.units * 10_000 <= last * (10_000 + cap.units) }

  // A property that paid nothing pays all that the rate asks, and no cap holds any bill at nothing.
  claim if last == 0 { result == full }
  claim (result == 0) == (full == 0)

  // Nobody pays more than the rate asks, or more than their property is worth.
  claim result <= full and result <= @now.value

  // Nobody pays less than the rate asks, unless one more cent would break their cap.
  claim result == full
    or (@cap is some(cap) and (result.units + 1) * 10_000 > last * (10_000 + cap.units))

  // A cap only holds back a rise. It never takes a bill below last year's.
  claim result == full or result.units >= last

  asked = tax(@now.taxable(), rate)
  min(asked, @limit(last_rate) else asked)
}

// Whether this many of a property come to no more than the largest amount.
pub fn is_in_range(count: Count, property: Property) -> Bool {
  largest = max(max(property.before.value, property.now.value), property.billed else 0)
  i128(largest.units) * count <= max_amount.units
}

// `count` properties, each of which is billed as `typical` is.
pub data Group is Json {
  key id: GroupId,
  name: Text,
  count: Count = 1,
  typical: Property = Property {},
} where is_in_range(count, typical)

pub fn Group.last_total(self, last_rate: Rate) -> Amount { @typical.last_bill(last_rate) * @count }

pub fn Group.total(self, last_rate: Rate, rate: Rate) -> Amount {
  @typical.bill(last_rate, rate) * @count
}

// What the group would pay if it had no cap.
pub spec fn Group.uncapped_total(self, rate: Rate) -> Usd {
  tax(@typical.now.taxable(), rate) * @count
}
