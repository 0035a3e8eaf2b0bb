// A group of properties, and what they pay together.
import json { Json }
import ./amounts { Amount, Rate, Usd, max_amount, max_rate }
import ./parcel { Parcels }
import ./property { Property }

pub const max_groups = 50

pub type GroupId = Int where 0 <= it < max_groups
pub type Count = Int where 1 <= it <= 10_000_000

// Whether this many of a property come to no more than the largest amount.
pub fn is_in_range(count: Count, property: Property) -> Bool {
  largest = max(max(property.before.value, property.now.value), property.billed else 0)
  i128(largest.units) * count <= max_amount.units
}

// A typed group is `count` properties, each of which is billed as `typical` is. A loaded group has
// `parcels` in their place, and takes only its cap from `typical`. Every step of Undo shares them.
pub data Group is Json {
  key id: GroupId,
  name: Text,
  count: Count = 1,
  typical: Property = Property {},
  parcels: Frozen<Parcels>? = none,
} where is_in_range(count, typical)

pub type Groups = List<Group> where it.size <= max_groups and has_distinct_ids(it)

fn has_distinct_ids(groups: [Group]) -> Bool {
  groups.all(group => groups.count(other => other.id == group.id) == 1)
}

pub fn Group.is_loaded(self) -> Bool { @parcels is not none }

// Claims speak of a group as some `copies` of each of its `properties`.
pub spec fn Group.properties(self) -> [Property] {
  parcels = @parcels else return [@typical]
  parcels.value.map(parcel => parcel.under(@typical.cap))
}

pub spec fn Group.copies(self) -> Int {
  if @is_loaded() { 1 } else { @count }
}

// Adds up an amount over every one of the group's properties.
pub inline fn Group.sum(self, amount: fn(Property) -> Usd) -> Usd {
  parcels = @parcels else return amount(@typical) * @count
  parcels.value.sum(parcel => amount(parcel.under(@typical.cap)))
}

pub inline fn Group.count_where(self, is_counted: fn(Property) -> Bool) -> Int {
  parcels = @parcels else return if is_counted(@typical) { @count } else { 0 }
  parcels.value.count(parcel => is_counted(parcel.under(@typical.cap)))
}

pub inline fn Group.all(self, is_so: fn(Property) -> Bool) -> Bool {
  parcels = @parcels else return is_so(@typical)
  parcels.value.all(parcel => is_so(parcel.under(@typical.cap)))
}

// How many of its properties are at their cap.
pub fn Group.count_at_cap(self, last_rate: Rate, rate: Rate, minimum: Amount) -> Int {
  claim result == @properties().count(it => it.is_at_cap(last_rate, rate, minimum)) * @copies()

  @count_where(it => it.is_at_cap(last_rate, rate, minimum))
}

pub fn Group.size(self) -> Int { @parcels?.value.size else @count }

pub fn Group.last_total(self, last_rate: Rate) -> Usd {
  claim never panics
  claim result == @properties().sum(it => it.last_bill(last_rate)) * @copies()

  // The bills that were entered may come to the largest amount, and so may the others.
  claim 0 <= result <= max_amount * 2

  prove if @parcels is some(own) {
    own.value.sum(it => it.under(@typical.cap).last_bill(last_rate).units)
      <= own.value.sum(it => it.before.value.units + (it.billed else 0).units)
  }

  @sum(it => it.last_bill(last_rate))
}

pub fn Group.total(self, last_rate: Rate, rate: Rate, minimum: Amount) -> Amount {
  claim never panics
  claim result == @properties().sum(it => it.bill(last_rate, rate, minimum)) * @copies()

  prove if @parcels is some(own) {
    own.value.sum(it => it.under(@typical.cap).bill(last_rate, rate, minimum)) <= max_amount
  }

  @sum(it => it.bill(last_rate, rate, minimum))
}

// What the group would pay if it had no cap.
pub fn Group.uncapped_total(self, rate: Rate, minimum: Amount) -> Amount {
  claim never panics
  claim result == @properties().sum(it => it.asked(rate, minimum)) * @copies()

  prove if @parcels is some(own) {
    every it in own.value {
      0 <= it.under(@typical.cap).asked(rate, minimum) <= it.now.value
    }
  }

  prove if @parcels is some(own) {
    own.value.sum(it => it.under(@typical.cap).asked(rate, minimum)) <= max_amount
  }

  @sum(it => it.asked(rate, minimum))
}

pub fn Group.without_cap(self) -> Group {
  claim result.id == @id
  claim every last_rate: Rate, rate: Rate, minimum: Amount {
    result.total(last_rate, rate, minimum) == @uncapped_total(rate, minimum)
  }

  Group { ..self, typical: Property { ..@typical, cap: none } }
}

pub fn Group.is_taxed(self) -> Bool {
  claim result == any it in @properties() { it.now.taxable() > 0 }

  not @all(it => it.now.taxable() == 0)
}

// Whether it has something to tax, and every property that has is at its cap.
pub fn Group.is_at_cap(self, last_rate: Rate, rate: Rate, minimum: Amount) -> Bool {
  spec is_full = every it in @properties() {
    it.now.taxable() == 0 or it.is_at_cap(last_rate, rate, minimum)
  }

  claim result == (@is_taxed() and is_full)

  @is_taxed() and @all(it => it.now.taxable() == 0 or it.is_at_cap(last_rate, rate, minimum))
}

pub proof fn total_never_falls(
  group: Group,
  last_rate: Rate,
  lower: Rate,
  higher: Rate,
  minimum: Amount,
) {
  claim if lower <= higher {
    group.total(last_rate, lower, minimum) <= group.total(last_rate, higher, minimum)
  }
}

// A group pays all that it ever would just when each of its properties does.
pub proof fn full_total_fills_each_bill(
  group: Group,
  last_rate: Rate,
  rate: Rate,
  minimum: Amount,
) {
  claim (group.total(last_rate, rate, minimum) == group.total(last_rate, max_rate, minimum))
    == every it in group.properties() {
      it.bill(last_rate, rate, minimum) == it.bill(last_rate, max_rate, minimum)
    }
}

// A group that can meet its cap does so just when it pays all that it ever would.
pub proof fn full_total_meets_cap(group: Group, last_rate: Rate, rate: Rate, minimum: Amount) {
  claim group.is_at_cap(last_rate, rate, minimum)
    == (group.is_at_cap(last_rate, max_rate, minimum)
      and group.total(last_rate, rate, minimum) == group.total(last_rate, max_rate, minimum))

  full_total_fills_each_bill(group, last_rate, rate, minimum)
}

// A cap takes something off a group's total just when it holds some bill down.
pub proof fn cap_never_adds(group: Group, last_rate: Rate, rate: Rate, minimum: Amount) {
  claim group.total(last_rate, rate, minimum) <= group.uncapped_total(rate, minimum)
  claim (group.total(last_rate, rate, minimum) == group.uncapped_total(rate, minimum))
    == every it in group.properties() {
      it.bill(last_rate, rate, minimum) == it.asked(rate, minimum)
    }
}

// A minimum adds to a group's total just when it raises some bill.
pub proof fn minimum_never_lowers(group: Group, last_rate: Rate, rate: Rate, minimum: Amount) {
  claim group.total(last_rate, rate, minimum) >= group.total(last_rate, rate, 0)
  claim (group.total(last_rate, rate, minimum) == group.total(last_rate, rate, 0))
    == every it in group.properties() {
      it.bill(last_rate, rate, minimum) <= it.bill(last_rate, rate, 0)
    }
}
