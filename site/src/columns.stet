// The things that are entered for each group: how each is shown, and how an entry changes it.
import ./figure { Figure }
import ./rules/group { Alike, Group, is_in_range }
import ./rules/terms { Terms }
import ./show
import ./typed

pub table Column | label: Str      | figure: Figure? {
  title          | "Group"         | none
  count          | "Properties"    | none
  old_value      | "Old value"     | :old_value
  new_value      | "New value"     | :new_value
  old_exemption  | "Old exemption" | :old_exemption
  new_exemption  | "New exemption" | :new_exemption
  cap            | "Cap"           | none
  last_bill      | "Last bill"     | :last_bill
}

// What's in a group's field. It's blank where a loaded group has a `total` in place of one.
pub fn Column.shown(self, group: Group) -> Text {
  if self == :title { return group.name }
  if self == :cap { return group.cap.map(cap => show.percent(cap)) else "" }

  :typed(alike) = group.members else return ""
  if @figure is some(figure) { figure.shown(alike.figures) } else { alike.count.with_commas() }
}

// What a loaded group has in a column that can't be edited. Exemptions have no limit in all, so
// they're added up in a wider number.
pub fn Column.total(self, group: Group, terms: Terms) -> Text? {
  parcels = try group.parcels()
  match self {
    :title | :cap => none
    :count => group.size().with_commas()
    :old_value => show.dollars(group.sum(it => it.before.value))
    :new_value => show.dollars(group.sum(it => it.now.value))
    :old_exemption =>
      show.dollars_of_cents(parcels.value.sum(it => i128(it.before.exemption.units)))
    :new_exemption => show.dollars_of_cents(parcels.value.sum(it => i128(it.now.exemption.units)))
    :last_bill => show.money(group.last_total(terms))
  }
}

pub fn Column.enter(self, edit group: Group, text: Str) {
  match (self, group.members) {
    (:title, _) => group.name = typed.name(text)
    (:cap, _) => group.cap = if text.is_empty() { none } else { typed.cap(text) }
    (_, :typed(alike)) => group.members = :typed(@entered(alike, text))
    (_, :loaded(_)) => typed.refuse("This is a total of the group’s parcels.")
  }
}

fn Column.entered(self, alike: Alike, text: Str) -> Alike {
  var count = alike.count, figures = alike.figures
  if @figure is some(figure) { figure.enter(edit figures, text) } else { count = typed.count(text) }
  if not is_in_range(count, figures) { typed.refuse("A group can’t total over $5 trillion.") }
  Alike { count, figures }
}
