// A group of properties, and what they pay together.
import json { Json }
import ./amounts { Amount, Cap, Rate, Usd, max_amount, max_rate }
import ./parcel { Parcel, Parcels }
import ./property { Figures, Property }
import ./terms { Terms }

pub const max_groups = 50
pub const max_count = 10_000_000

pub type GroupId = Int where 0 <= it < max_groups
pub type Count = Int where 1 <= it <= max_count

// Whether this many of a property come to no more than the largest amount.
pub fn is_in_range(count: Count, figures: Figures) -> Bool {
  largest = max(max(figures.before.value, figures.now.value), figures.billed else 0)
  i128(largest.units) * count <= max_amount.units
}

// Some number of properties that all have the same figures.
pub data Alike { count: Count = 1, figures: Figures = Figures {} } where is_in_range(count, figures)

// Every step of Undo shares a loaded group's parcels.
pub type Members = typed(Alike) | loaded(Frozen<Parcels>)

// `cap` limits the rise in each of its members' bills.
pub data Group {
  key id: GroupId,
  name: Text,
  cap: Cap? = none,
  members: Members = :typed(Alike {}),
}

// Both kinds are saved in this one layout, which is older than `Members`. Of `count` and `typical`,
// a loaded group uses only the cap.
pub data SavedGroup is Json {
  id: GroupId,
  name: Text,
  count: Count = 1,
  typical: Property = Property {},
  parcels: Frozen<Parcels>? = none,
}

pub Group is StandIn {
  fn stand_in(self) -> SavedGroup {
    typical = @typical() else Property { cap: @cap }
    SavedGroup { id: @id, name: @name, count: @copies(), typical, parcels: @parcels() }
  }

  fn from_stand_in(take saved: SavedGroup) -> Group? {
    Property { before, now, cap, billed } = saved.typical
    figures = Figures { before, now, billed }
    if not is_in_range(saved.count, figures) { return none }

    members: Members = match saved.parcels {
      some(parcels) => :loaded(parcels)
      none => :typed(Alike { count: saved.count, figures })
    }

    Group { id: saved.id, name: saved.name, cap, members }
  }
}

pub proof fn saved_group_opens_the_same(group: Group) {
  claim Group.from_stand_in(group.stand_in()) == group
}

pub type Groups = List<Group> where it.size <= max_groups and has_distinct_ids(it)

fn has_distinct_ids(groups: [Group]) -> Bool {
  groups.all(group => groups.count(other => other.id == group.id) == 1)
}

pub fn Group.is_loaded(self) -> Bool { @members is :loaded(_) }

pub fn Group.parcels(self) -> Frozen<Parcels>? {
  if @members is :loaded(parcels) { parcels } else { none }
}

// Any one of a typed group's properties.
pub fn Group.typical(self) -> Property? {
  if @members is :typed(alike) { alike.figures.under(@cap) } else { none }
}

// One of a loaded group's properties.
pub fn Group.property_of(self, parcel: Parcel) -> Property {
  claim result.before == parcel.before and result.now == parcel.now
  claim result.billed == parcel.billed and result.cap == @cap

  Property { before: parcel.before, now: parcel.now, cap: @cap, billed: parcel.billed }
}

// A group is some `copies` of each of its `properties`.
pub spec fn Group.properties(self) -> [Property] {
  match @members {
    :typed(alike) => [alike.figures.under(@cap)]
    :loaded(parcels) => parcels.value.map(parcel => @property_of(parcel))
  }
}

pub fn Group.copies(self) -> Count {
  if @members is :typed(alike) { alike.count } else { 1 }
}

// Has one item for each of its `properties`, and not for each copy.
pub inline fn Group.map<T: Owned>(self, item: fn(Property) -> T) -> List<T> {
  match @members {
    :typed(alike) => [item(alike.figures.under(@cap))]
    :loaded(parcels) => parcels.value.map(parcel => item(@property_of(parcel)))
  }
}

// Adds up an amount over every one of the group's properties.
pub inline fn Group.sum(self, amount: fn(Property) -> Usd) -> Usd {
  match @members {
    :typed(alike) => amount(alike.figures.under(@cap)) * alike.count
    :loaded(parcels) => parcels.value.sum(parcel => amount(@property_of(parcel)))
  }
}

pub inline fn Group.count_where(self, is_counted: fn(Property) -> Bool) -> Int {
  match @members {
    :typed(alike) => if is_counted(alike.figures.under(@cap)) { alike.count } else { 0 }
    :loaded(parcels) => parcels.value.count(parcel => is_counted(@property_of(parcel)))
  }
}

pub inline fn Group.all(self, is_so: fn(Property) -> Bool) -> Bool {
  match @members {
    :typed(alike) => is_so(alike.figures.under(@cap))
    :loaded(parcels) => parcels.value.all(parcel => is_so(@property_of(parcel)))
  }
}

// How many of its properties are at their cap.
pub fn Group.count_at_cap(self, terms: Terms, rate: Rate) -> Int {
  claim result == @properties().count(it => it.is_at_cap(terms, rate)) * @copies()

  @count_where(it => it.is_at_cap(terms, rate))
}

pub fn Group.size(self) -> Int {
  match @members {
    :typed(alike) => alike.count
    :loaded(parcels) => parcels.value.size
  }
}

pub fn Group.last_total(self, terms: Terms) -> Usd {
  claim never panics
  claim result == @properties().sum(it => it.last_bill(terms)) * @copies()

  // The bills that were entered may come to the largest amount, and so may the others.
  claim 0 <= result <= max_amount * 2

  prove if @members is :loaded(own) {
    own.value.sum(it => @property_of(it).last_bill(terms).units)
      <= own.value.sum(it => it.before.value.units + (it.billed else 0).units)
  }

  @sum(it => it.last_bill(terms))
}

pub fn Group.total(self, terms: Terms, rate: Rate) -> Amount {
  claim never panics
  claim result == @properties().sum(it => it.bill(terms, rate)) * @copies()

  prove if @members is :loaded(own) {
    own.value.sum(it => @property_of(it).bill(terms, rate)) <= max_amount
  }

  @sum(it => it.bill(terms, rate))
}

// What the group would pay if it had no cap.
pub fn Group.uncapped_total(self, terms: Terms, rate: Rate) -> Amount {
  claim never panics
  claim result == @properties().sum(it => it.asked(terms, rate)) * @copies()

  prove if @members is :loaded(own) {
    every it in own.value { 0 <= @property_of(it).asked(terms, rate) <= it.now.value }
  }

  prove if @members is :loaded(own) {
    own.value.sum(it => @property_of(it).asked(terms, rate)) <= max_amount
  }

  @sum(it => it.asked(terms, rate))
}

pub fn Group.without_cap(self) -> Group {
  claim result.id == @id
  claim every terms: Terms, rate: Rate { result.total(terms, rate) == @uncapped_total(terms, rate) }

  Group { ..self, cap: none }
}

pub fn Group.is_taxed(self) -> Bool {
  claim result == any it in @properties() { it.now.taxable() > 0 }

  not @all(it => it.now.taxable() == 0)
}

// Whether it has something to tax, and every property that has is at its cap.
pub fn Group.is_at_cap(self, terms: Terms, rate: Rate) -> Bool {
  spec is_full = every it in @properties() { it.now.taxable() == 0 or it.is_at_cap(terms, rate) }

  claim result == (@is_taxed() and is_full)

  @is_taxed() and @all(it => it.now.taxable() == 0 or it.is_at_cap(terms, rate))
}

pub proof fn total_never_falls(group: Group, terms: Terms, lower: Rate, higher: Rate) {
  claim if lower <= higher { group.total(terms, lower) <= group.total(terms, higher) }
}

// A group pays all that it ever would just when each of its properties does.
pub proof fn full_total_fills_each_bill(group: Group, terms: Terms, rate: Rate) {
  claim (group.total(terms, rate) == group.total(terms, max_rate))
    == every it in group.properties() { it.bill(terms, rate) == it.bill(terms, max_rate) }
}

// A group that can meet its cap does so just when it pays all that it ever would.
pub proof fn full_total_meets_cap(group: Group, terms: Terms, rate: Rate) {
  claim group.is_at_cap(terms, rate)
    == (group.is_at_cap(terms, max_rate)
      and group.total(terms, rate) == group.total(terms, max_rate))

  full_total_fills_each_bill(group, terms, rate)
}

// A cap takes something off a group's total just when it holds some bill down.
pub proof fn cap_never_adds(group: Group, terms: Terms, rate: Rate) {
  claim group.total(terms, rate) <= group.uncapped_total(terms, rate)
  claim (group.total(terms, rate) == group.uncapped_total(terms, rate))
    == every it in group.properties() { it.bill(terms, rate) == it.asked(terms, rate) }
}

// A minimum adds to a group's total just when it raises some bill.
pub proof fn minimum_never_lowers(group: Group, terms: Terms, rate: Rate) {
  claim group.total(terms, rate) >= group.total(terms.without_minimum(), rate)
  claim (group.total(terms, rate) == group.total(terms.without_minimum(), rate))
    == every it in group.properties() {
      it.bill(terms, rate) <= it.bill(terms.without_minimum(), rate)
    }
}
