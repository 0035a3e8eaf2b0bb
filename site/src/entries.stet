// Each thing in a budget that can be typed: how it's shown, and how an entry changes it.
import ./rules/budget { Budget, Unit }
import ./columns { Column }
import ./rules/group { GroupId }
import ./rules/parcel { Parcels }
import ./show
import ./typed

pub table Setting | label: Str {
  city            | "City"
  target          | "Revenue needed"
  collection      | "Expected collection"
  last_rate       | "Last year’s rate"
  ceiling         | "Highest rate allowed"
  minimum         | "Minimum bill"
}

fn Setting.shown(self, budget: Budget) -> Text {
  match self {
    :city => budget.name
    :target => show.dollars(budget.target)
    :collection => show.percent(budget.collection)
    :last_rate => show.rate(budget.base.last_rate, budget.precision)
    :ceiling => budget.ceiling.map(rate => show.rate(rate, budget.precision)) else ""
    :minimum => if budget.base.minimum == 0 { "" } else { show.dollars(budget.base.minimum) }
  }
}

fn Setting.enter(self, edit budget: Budget, text: Str) {
  match self {
    :city => budget.name = typed.name(text)
    :target => budget.target = typed.amount(text)
    :collection => budget.collection = typed.collection(text)
    :last_rate => budget.base.last_rate = typed.rate(text, budget.precision.unit)
    :ceiling => budget.ceiling = if text.is_empty() {
      none
    } else {
      typed.rate(text, budget.precision.unit)
    }
    :minimum => budget.base.minimum = typed.amount_or_zero(text)
  }
}

pub type Entry = setting(Setting) | cell(GroupId, Column)

pub fn Entry.shown(self, budget: Budget) -> Text {
  match self {
    :setting(setting) => setting.shown(budget)
    :cell(id, column) =>
      column.shown(budget.base.groups.first_where(it => it.id == id) else return "")
  }
}

// The unit that an entry is read in, if it's a rate.
pub fn Entry.unit(self, budget: Budget) -> Unit? {
  if self is :setting(:last_rate | :ceiling) { budget.precision.unit } else { none }
}

// The parcels of the group that an entry is for. If they change, another group has taken its id.
pub fn Entry.parcels(self, budget: Budget) -> Frozen<Parcels>? {
  :cell(id, _) = self else return none
  budget.base.groups.first_where(it => it.id == id)?.parcels()
}

pub fn Entry.enter(self, edit budget: Budget, text: Str) {
  // Whatever is typed, it's either refused with a reason or leaves the budget within its limits.
  claim never panics

  match self {
    :setting(setting) => setting.enter(edit budget, text)
    :cell(id, column) => for edit group in budget.base.groups {
      if group.id == id { column.enter(edit group, text) }
    }
  }
}
