// A group of properties, and what they pay together.
import json { Json }
import ./amounts { Amount, Rate, Usd, max_amount, max_rate }
import ./parcel { Parcels }
import ./property { Property }
import ./terms { Terms }

pub const max_groups = 50
pub const max_count = 10_000_000

pub type GroupId = Int where 0 <= it < max_groups
pub type Count = Int where 1 <= it <= max_count

// Whether this many of a property come to no more than the largest amount.
pub fn is_in_range(count: Count, property: Property) -> Bool {
  largest = max(max(property.before.value, property.now.value), property.billed else 0)
  i128(largest.units) * count <= max_amount.units
}

// A typed group is `count` properties, each of which is billed as `typical` is. A loaded group has
// `parcels` in their place, and takes only its cap from `typical`. Every step of Undo shares them.
pub data Group is Json {
  key id: GroupId,
  name: Text,
  count: Count = 1,
  typical: Property = Property {},
  parcels: Frozen<Parcels>? = none,
} where is_in_range(count, typical)

pub type Groups = List<Group> where it.size <= max_groups and has_distinct_ids(it)

fn has_distinct_ids(groups: [Group]) -> Bool {
  groups.all(group => groups.count(other => other.id == group.id) == 1)
}

pub fn Group.is_loaded(self) -> Bool { @parcels is not none }

// Claims speak of a group as some `copies` of each of its `properties`.
pub spec fn Group.properties(self) -> [Property] {
  parcels = @parcels else return [@typical]
  parcels.value.map(parcel => parcel.under(@typical.cap))
}

pub spec fn Group.copies(self) -> Int {
  if @is_loaded() { 1 } else { @count }
}

// Adds up an amount over every one of the group's properties.
pub inline fn Group.sum(self, amount: fn(Property) -> Usd) -> Usd {
  parcels = @parcels else return amount(@typical) * @count
  parcels.value.sum(parcel => amount(parcel.under(@typical.cap)))
}

pub inline fn Group.count_where(self, is_counted: fn(Property) -> Bool) -> Int {
  parcels = @parcels else return if is_counted(@typical) { @count } else { 0 }
  parcels.value.count(parcel => is_counted(parcel.under(@typical.cap)))
}

pub inline fn Group.all(self, is_so: fn(Property) -> Bool) -> Bool {
  parcels = @parcels else return is_so(@typical)
  parcels.value.all(parcel => is_so(parcel.under(@typical.cap)))
}

// How many of its properties are at their cap.
pub fn Group.count_at_cap(self, terms: Terms, rate: Rate) -> Int {
  claim result == @properties().count(it => it.is_at_cap(terms, rate)) * @copies()

  @count_where(it => it.is_at_cap(terms, rate))
}

pub fn Group.size(self) -> Int { @parcels?.value.size else @count }

pub fn Group.last_total(self, terms: Terms) -> Usd {
  claim never panics
  claim result == @properties().sum(it => it.last_bill(terms)) * @copies()

  // The bills that were entered may come to the largest amount, and so may the others.
  claim 0 <= result <= max_amount * 2

  prove if @parcels is some(own) {
    own.value.sum(it => it.under(@typical.cap).last_bill(terms).units)
      <= own.value.sum(it => it.before.value.units + (it.billed else 0).units)
  }

  @sum(it => it.last_bill(terms))
}

pub fn Group.total(self, terms: Terms, rate: Rate) -> Amount {
  claim never panics
  claim result == @properties().sum(it => it.bill(terms, rate)) * @copies()

  prove if @parcels is some(own) {
    own.value.sum(it => it.under(@typical.cap).bill(terms, rate)) <= max_amount
  }

  @sum(it => it.bill(terms, rate))
}

// What the group would pay if it had no cap.
pub fn Group.uncapped_total(self, terms: Terms, rate: Rate) -> Amount {
  claim never panics
  claim result == @properties().sum(it => it.asked(terms, rate)) * @copies()

  prove if @parcels is some(own) {
    every it in own.value {
      0 <= it.under(@typical.cap).asked(terms, rate) <= it.now.value
    }
  }

  prove if @parcels is some(own) {
    own.value.sum(it => it.under(@typical.cap).asked(terms, rate)) <= max_amount
  }

  @sum(it => it.asked(terms, rate))
}

pub fn Group.without_cap(self) -> Group {
  claim result.id == @id
  claim every terms: Terms, rate: Rate { result.total(terms, rate) == @uncapped_total(terms, rate) }

  Group { ..self, typical: Property { ..@typical, cap: none } }
}

pub fn Group.is_taxed(self) -> Bool {
  claim result == any it in @properties() { it.now.taxable() > 0 }

  not @all(it => it.now.taxable() == 0)
}

// Whether it has something to tax, and every property that has is at its cap.
pub fn Group.is_at_cap(self, terms: Terms, rate: Rate) -> Bool {
  spec is_full = every it in @properties() { it.now.taxable() == 0 or it.is_at_cap(terms, rate) }

  claim result == (@is_taxed() and is_full)

  @is_taxed() and @all(it => it.now.taxable() == 0 or it.is_at_cap(terms, rate))
}

pub proof fn total_never_falls(group: Group, terms: Terms, lower: Rate, higher: Rate) {
  claim if lower <= higher { group.total(terms, lower) <= group.total(terms, higher) }
}

// A group pays all that it ever would just when each of its properties does.
pub proof fn full_total_fills_each_bill(group: Group, terms: Terms, rate: Rate) {
  claim (group.total(terms, rate) == group.total(terms, max_rate))
    == every it in group.properties() { it.bill(terms, rate) == it.bill(terms, max_rate) }
}

// A group that can meet its cap does so just when it pays all that it ever would.
pub proof fn full_total_meets_cap(group: Group, terms: Terms, rate: Rate) {
  claim group.is_at_cap(terms, rate)
    == (group.is_at_cap(terms, max_rate)
      and group.total(terms, rate) == group.total(terms, max_rate))

  full_total_fills_each_bill(group, terms, rate)
}

// A cap takes something off a group's total just when it holds some bill down.
pub proof fn cap_never_adds(group: Group, terms: Terms, rate: Rate) {
  claim group.total(terms, rate) <= group.uncapped_total(terms, rate)
  claim (group.total(terms, rate) == group.uncapped_total(terms, rate))
    == every it in group.properties() { it.bill(terms, rate) == it.asked(terms, rate) }
}

// A minimum adds to a group's total just when it raises some bill.
pub proof fn minimum_never_lowers(group: Group, terms: Terms, rate: Rate) {
  claim group.total(terms, rate) >= group.total(terms.without_minimum(), rate)
  claim (group.total(terms, rate) == group.total(terms.without_minimum(), rate))
    == every it in group.properties() {
      it.bill(terms, rate) <= it.bill(terms.without_minimum(), rate)
    }
}
