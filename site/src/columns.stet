// The things that are entered for each group: how each is shown, and how an entry changes it.
import ./rules/group { Group, is_in_range }
import ./rules/property { Property }
import ./rules/terms { Terms }
import ./show
import ./typed

pub table Column | label: Str {
  title          | "Group"
  count          | "Properties"
  old_value      | "Old value"
  new_value      | "New value"
  old_exemption  | "Old exemption"
  new_exemption  | "New exemption"
  cap            | "Cap"
  last_bill      | "Last bill"
}

pub fn Column.shown(self, group: Group) -> Text {
  property = group.typical
  match self {
    :title => group.name
    :count => group.count.with_commas()
    :old_value => show.dollars(property.before.value)
    :new_value => show.dollars(property.now.value)
    :old_exemption => show.dollars(property.before.exemption)
    :new_exemption => show.dollars(property.now.exemption)
    :cap => property.cap.map(cap => show.percent(cap)) else ""
    :last_bill => property.billed.map(billed => show.money(billed)) else ""
  }
}

// What a loaded group has in a column that can't be edited. Exemptions have no limit in all, so
// they're added up in a wider number.
pub fn Column.total(self, group: Group, terms: Terms) -> Text? {
  parcels = try group.parcels
  match self {
    :title | :cap => none
    :count => group.size().with_commas()
    :old_value => show.dollars(group.sum(it => it.before.value))
    :new_value => show.dollars(group.sum(it => it.now.value))
    :old_exemption => show.cents(parcels.value.sum(it => i128(it.before.exemption.units)))
    :new_exemption => show.cents(parcels.value.sum(it => i128(it.now.exemption.units)))
    :last_bill => show.money(group.last_total(terms))
  }
}

pub fn Column.enter(self, edit group: Group, text: Str) {
  if group.is_loaded() and self is not (:title | :cap) {
    typed.refuse("This is a total of the group’s parcels.")
  }

  var name = group.name, count = group.count, typical = group.typical
  match self {
    :title => name = typed.name(text)
    :count => count = typed.count(text)
    else => @enter_figure(edit typical, text)
  }

  if not is_in_range(count, typical) { typed.refuse("A group can’t total over $5 trillion.") }
  group = Group { ..group, name, count, typical }
}

// A loaded roll's amounts are read by this too.
pub fn Column.enter_figure(self, edit property: Property, text: Str) {
  match self {
    :title | :count => {}
    :old_value => property.before.value = typed.amount_or_zero(text)
    :new_value => property.now.value = typed.amount(text)
    :old_exemption => property.before.exemption = typed.amount_or_zero(text)
    :new_exemption => property.now.exemption = typed.amount_or_zero(text)
    :cap => property.cap = if text.is_empty() { none } else { typed.cap(text) }
    :last_bill => property.billed = if text.is_empty() { none } else { typed.amount(text) }
  }
}
