// A group of properties, and the bill that each of them gets.
import json { Json }
import ./amounts { Amount, Cap, Rate, Usd, max_amount, max_rate, raised_by, tax }

pub const max_groups = 50
pub const max_parcels = 50_000

pub type GroupId = Int where 0 <= it < max_groups
pub type Count = Int where 1 <= it <= 10_000_000

// One property's value in one year, and how much of that is exempt.
pub data Assessment is Json { value: Amount = 0, exemption: Amount = 0 }

pub fn Assessment.taxable(self) -> Amount {
  claim result == max(@value - @exemption, 0)

  if @exemption >= @value { 0 } else { @value - @exemption }
}

// `billed` is last year's bill, for a property that didn't pay the plain rate, as when a cap was
// already holding it down.
pub data Property is Json {
  before: Assessment = Assessment {},
  now: Assessment = Assessment {},
  cap: Cap? = none,
  billed: Amount? = none,
}

pub fn Property.last_bill(self, last_rate: Rate) -> Amount {
  claim if @billed is some(entered) { result == entered }
  claim if @billed is none { result == tax(@before.taxable(), last_rate) }

  @billed else tax(@before.taxable(), last_rate)
}

// A property that paid nothing has no cap this year, since any cap would hold it at nothing.
pub fn Property.cap_in_force(self, last_rate: Rate) -> Cap? {
  claim result == if @limit(last_rate) is none { none } else { @cap }

  if @last_bill(last_rate) == 0 { none } else { @cap }
}

// The highest bill that the cap allows, if one is in force.
pub fn Property.limit(self, last_rate: Rate) -> Usd? {
  claim (result is none) == (@cap is none or @last_bill(last_rate) == 0)
  claim if result is some(limit) and @cap is some(cap) {
    allowed = @last_bill(last_rate).units * (10_000 + cap.units)
    limit.units * 10_000 <= allowed < (limit.units + 1) * 10_000
  }

  cap = try @cap
  last = @last_bill(last_rate)
  if last == 0 { none } else { raised_by(last, cap) }
}

// What the rate and the minimum bill ask of a property, before any cap.
pub fn Property.asked(self, rate: Rate, minimum: Amount) -> Amount {
  spec taxable = @now.taxable()
  claim result
    == if tax(taxable, rate) >= minimum {
      tax(taxable, rate)
    } else if taxable < minimum {
      taxable
    } else {
      minimum
    }

  // The minimum lowers nothing, and never asks for more than there is to tax.
  claim tax(taxable, rate) <= result <= taxable

  max(tax(@now.taxable(), rate), min(minimum, @now.taxable()))
}

pub fn Property.bill(self, last_rate: Rate, rate: Rate, minimum: Amount) -> Amount {
  spec full = @asked(rate, minimum)
  spec last = @last_bill(last_rate).units

  // No bill breaks its cap, even by part of a cent, or to reach the minimum.
  claim if last > 0 and @cap is some(cap) { result.units * 10_000 <= last * (10_000 + cap.units) }

  // A property that paid nothing pays all that's asked, and no cap holds any bill at nothing.
  claim if last == 0 { result == full }
  claim (result == 0) == (full == 0)

  // Nobody pays more than is asked, or more than their property's taxable value.
  claim result <= full and result <= @now.taxable()

  // Nobody pays less than is asked, unless one more cent would break their cap.
  claim result == full
    or (@cap is some(cap) and (result.units + 1) * 10_000 > last * (10_000 + cap.units))

  // A cap only holds back a rise. It never takes a bill below last year's.
  claim result == full or result.units >= last

  asked = @asked(rate, minimum)
  min(asked, @limit(last_rate) else asked)
}

// What a minimum can do to someone's bill, beside the one that they'd get without it.
pub proof fn minimum_only_tops_up(
  property: Property,
  last_rate: Rate,
  rate: Rate,
  minimum: Amount,
) {
  spec due = property.bill(last_rate, rate, minimum)
  spec without = property.bill(last_rate, rate, 0)

  // With no minimum, a bill is the tax, or its cap's limit if that's less.
  spec taxed = tax(property.now.taxable(), rate)
  claim without == min(taxed, property.limit(last_rate) else taxed)

  // It lowers no bill, takes none past itself, and bills nobody who has nothing to tax.
  claim due == without or without < due <= minimum
  claim if property.now.taxable() == 0 { due == 0 }

  // Only its taxable value or its cap leaves a bill under the minimum.
  claim due >= minimum or due == property.now.taxable() or property.limit(last_rate) == due
}

pub fn Property.is_at_cap(self, last_rate: Rate, rate: Rate, minimum: Amount) -> Bool {
  claim result == (@now.taxable() > 0 and @limit(last_rate) == @bill(last_rate, rate, minimum))

  @limit(last_rate) is some(limit) and @asked(rate, minimum) >= limit
}

// One property of the assessor's roll. `row` is where it stood in the file. Its cap is its group's.
pub data Parcel {
  number: Text,
  row: Int,
  before: Assessment,
  now: Assessment,
  billed: Amount? = none,
}

// It's saved without its fields' names, so that the largest roll fits in a browser's storage.
pub Parcel is StandIn {
  fn stand_in(self) -> (Text, Int, Amount, Amount, Amount, Amount, Amount?) {
    (@number, @row, @before.value, @before.exemption, @now.value, @now.exemption, @billed)
  }

  fn from_stand_in(take saved: (Text, Int, Amount, Amount, Amount, Amount, Amount?)) -> Parcel? {
    (number, row, old_value, old_exemption, value, exemption, billed) = saved
    before = Assessment { value: old_value, exemption: old_exemption }
    Parcel { number, row, before, now: Assessment { value, exemption }, billed }
  }
}

pub fn Parcel.under(self, cap: Cap?) -> Property {
  claim result.before == @before and result.now == @now and result.billed == @billed
  claim result.cap == cap

  Property { before: @before, now: @now, cap, billed: @billed }
}

// Whether this many of a property come to no more than the largest amount.
pub fn is_in_range(count: Count, property: Property) -> Bool {
  largest = max(max(property.before.value, property.now.value), property.billed else 0)
  i128(largest.units) * count <= max_amount.units
}

// A group's parcels are in the file's order, and have the limits that a typed group has.
pub type Parcels = List<Parcel>
  where 1 <= it.size <= max_parcels
    and it.sum(parcel => i128(parcel.before.value.units)) <= max_amount.units
    and it.sum(parcel => i128(parcel.now.value.units)) <= max_amount.units
    and it.sum(parcel => i128((parcel.billed else 0).units)) <= max_amount.units

// A typed group is `count` properties, each of which is billed as `typical` is. A loaded group has
// `parcels` in their place, and takes only its cap from `typical`. Every step of Undo shares them.
pub data Group is Json {
  key id: GroupId,
  name: Text,
  count: Count = 1,
  typical: Property = Property {},
  parcels: Frozen<Parcels>? = none,
} where is_in_range(count, typical)

pub type Groups = List<Group> where it.size <= max_groups and has_distinct_ids(it)

fn has_distinct_ids(groups: [Group]) -> Bool {
  groups.all(group => groups.count(other => other.id == group.id) == 1)
}

pub fn Group.is_loaded(self) -> Bool { @parcels is not none }

// Claims speak of a group as some `copies` of each of its `properties`.
pub spec fn Group.properties(self) -> [Property] {
  parcels = @parcels else return [@typical]
  parcels.value.map(parcel => parcel.under(@typical.cap))
}

pub spec fn Group.copies(self) -> Int {
  if @is_loaded() { 1 } else { @count }
}

// Adds up an amount over every one of the group's properties.
pub inline fn Group.sum(self, amount: fn(Property) -> Usd) -> Usd {
  parcels = @parcels else return amount(@typical) * @count
  parcels.value.sum(parcel => amount(parcel.under(@typical.cap)))
}

pub inline fn Group.count_where(self, is_counted: fn(Property) -> Bool) -> Int {
  parcels = @parcels else return if is_counted(@typical) { @count } else { 0 }
  parcels.value.count(parcel => is_counted(parcel.under(@typical.cap)))
}

pub inline fn Group.all(self, is_so: fn(Property) -> Bool) -> Bool {
  parcels = @parcels else return is_so(@typical)
  parcels.value.all(parcel => is_so(parcel.under(@typical.cap)))
}

// How many of its properties are at their cap.
pub fn Group.count_at_cap(self, last_rate: Rate, rate: Rate, minimum: Amount) -> Int {
  claim result == @properties().count(it => it.is_at_cap(last_rate, rate, minimum)) * @copies()

  @count_where(it => it.is_at_cap(last_rate, rate, minimum))
}

pub fn Group.size(self) -> Int { @parcels?.value.size else @count }

pub fn Group.last_total(self, last_rate: Rate) -> Usd {
  claim never panics
  claim result == @properties().sum(it => it.last_bill(last_rate)) * @copies()

  // The bills that were entered may come to the largest amount, and so may the others.
  claim 0 <= result <= max_amount * 2

  prove if @parcels is some(own) {
    own.value.sum(it => it.under(@typical.cap).last_bill(last_rate).units)
      <= own.value.sum(it => it.before.value.units + (it.billed else 0).units)
  }

  @sum(it => it.last_bill(last_rate))
}

pub fn Group.total(self, last_rate: Rate, rate: Rate, minimum: Amount) -> Amount {
  claim never panics
  claim result == @properties().sum(it => it.bill(last_rate, rate, minimum)) * @copies()

  prove if @parcels is some(own) {
    own.value.sum(it => it.under(@typical.cap).bill(last_rate, rate, minimum)) <= max_amount
  }

  @sum(it => it.bill(last_rate, rate, minimum))
}

// What the group would pay if it had no cap.
pub fn Group.uncapped_total(self, rate: Rate, minimum: Amount) -> Amount {
  claim never panics
  claim result == @properties().sum(it => it.asked(rate, minimum)) * @copies()

  prove if @parcels is some(own) {
    every it in own.value {
      0 <= it.under(@typical.cap).asked(rate, minimum) <= it.now.value
    }
  }

  prove if @parcels is some(own) {
    own.value.sum(it => it.under(@typical.cap).asked(rate, minimum)) <= max_amount
  }

  @sum(it => it.asked(rate, minimum))
}

pub fn Group.without_cap(self) -> Group {
  claim result.id == @id
  claim every last_rate: Rate, rate: Rate, minimum: Amount {
    result.total(last_rate, rate, minimum) == @uncapped_total(rate, minimum)
  }

  Group { ..self, typical: Property { ..@typical, cap: none } }
}

pub fn Group.is_taxed(self) -> Bool {
  claim result == any it in @properties() { it.now.taxable() > 0 }

  not @all(it => it.now.taxable() == 0)
}

// Whether it has something to tax, and every property that has is at its cap.
pub fn Group.is_at_cap(self, last_rate: Rate, rate: Rate, minimum: Amount) -> Bool {
  spec is_full = every it in @properties() {
    it.now.taxable() == 0 or it.is_at_cap(last_rate, rate, minimum)
  }

  claim result == (@is_taxed() and is_full)

  @is_taxed() and @all(it => it.now.taxable() == 0 or it.is_at_cap(last_rate, rate, minimum))
}

pub proof fn total_never_falls(
  group: Group,
  last_rate: Rate,
  lower: Rate,
  higher: Rate,
  minimum: Amount,
) {
  claim if lower <= higher {
    group.total(last_rate, lower, minimum) <= group.total(last_rate, higher, minimum)
  }
}

// A group pays all that it ever would just when each of its properties does.
pub proof fn full_total_fills_each_bill(
  group: Group,
  last_rate: Rate,
  rate: Rate,
  minimum: Amount,
) {
  claim (group.total(last_rate, rate, minimum) == group.total(last_rate, max_rate, minimum))
    == every it in group.properties() {
      it.bill(last_rate, rate, minimum) == it.bill(last_rate, max_rate, minimum)
    }
}

// A group that can meet its cap does so just when it pays all that it ever would.
pub proof fn full_total_meets_cap(group: Group, last_rate: Rate, rate: Rate, minimum: Amount) {
  claim group.is_at_cap(last_rate, rate, minimum)
    == (group.is_at_cap(last_rate, max_rate, minimum)
      and group.total(last_rate, rate, minimum) == group.total(last_rate, max_rate, minimum))

  full_total_fills_each_bill(group, last_rate, rate, minimum)
}

// A cap takes something off a group's total just when it holds some bill down.
pub proof fn cap_never_adds(group: Group, last_rate: Rate, rate: Rate, minimum: Amount) {
  claim group.total(last_rate, rate, minimum) <= group.uncapped_total(rate, minimum)
  claim (group.total(last_rate, rate, minimum) == group.uncapped_total(rate, minimum))
    == every it in group.properties() {
      it.bill(last_rate, rate, minimum) == it.asked(rate, minimum)
    }
}

// A minimum adds to a group's total just when it raises some bill.
pub proof fn minimum_never_lowers(group: Group, last_rate: Rate, rate: Rate, minimum: Amount) {
  claim group.total(last_rate, rate, minimum) >= group.total(last_rate, rate, 0)
  claim (group.total(last_rate, rate, minimum) == group.total(last_rate, rate, 0))
    == every it in group.properties() {
      it.bill(last_rate, rate, minimum) <= it.bill(last_rate, rate, 0)
    }
}

// The property whose bill is shown for a group. It has a number if it's a parcel.
pub data Sample { number: Text?, property: Property }

// A loaded group's is the middle parcel by new value, of those that were billed last year if any
// was. Ties are in the file's order, and of two middle ones it's the earlier.
pub fn Group.sample(self, last_rate: Rate) -> Sample {
  claim @properties().has(result.property)
  claim if @parcels is some(own) {
    any parcel in own.value {
      result.number == parcel.number and result.property == parcel.under(@typical.cap)
    }
  }

  claim if result.property.last_bill(last_rate) == 0 {
    every it in @properties() { it.last_bill(last_rate) == 0 }
  }

  parcels = @parcels else return Sample { number: none, property: @typical }
  billed = parcels.value.filter(parcel => parcel.under(none).last_bill(last_rate) > 0)
  middle = middle_of(if billed.is_empty() { parcels.value } else { billed })
  Sample { number: middle.number, property: middle.under(@typical.cap) }
}

fn middle_of(parcels: [Parcel]) -> Parcel {
  require parcels.size > 0
  claim parcels.has(result)

  // Fewer than half of them are worth less, and no more than half are worth more.
  claim parcels.count(it => it.now.value < result.now.value) <= (parcels.size - 1) / 2
  claim parcels.count(it => it.now.value > result.now.value) <= parcels.size / 2

  ranked = parcels.sorted_by(parcel => parcel.now.value)
  at = (ranked.size - 1) / 2
  ranked[at]
}
