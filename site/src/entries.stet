// Each thing in a budget that can be typed: how it's shown, and how an entry changes it.
import ./rules/budget { Budget }
import ./columns { Column }
import ./rules/group { GroupId }
import ./show
import ./typed

pub table Setting | label: Str {
  city            | "City"
  target          | "Revenue needed"
  collection      | "Expected collection"
  last_rate       | "Last year’s rate"
}

fn Setting.shown(self, budget: Budget) -> Text {
  match self {
    :city => budget.name
    :target => show.dollars(budget.target)
    :collection => show.percent(budget.collection)
    :last_rate => show.rate(budget.roll.last_rate, budget.precision)
  }
}

fn Setting.enter(self, edit budget: Budget, text: Str) {
  match self {
    :city => budget.name = typed.name(text)
    :target => budget.target = typed.amount(text)
    :collection => budget.collection = typed.collection(text)
    :last_rate => budget.roll.last_rate = typed.rate(text, budget.precision.unit)
  }
}

pub type Entry = setting(Setting) | cell(GroupId, Column)

pub fn Entry.shown(self, budget: Budget) -> Text {
  match self {
    :setting(setting) => setting.shown(budget)
    :cell(id, column) =>
      column.shown(budget.roll.groups.first_where(it => it.id == id) else return "")
  }
}

pub fn Entry.enter(self, edit budget: Budget, text: Str) {
  // Whatever is typed, it's either refused with a reason or leaves the budget within its limits.
  claim never panics

  match self {
    :setting(setting) => setting.enter(edit budget, text)
    :cell(id, column) => for edit group in budget.roll.groups {
      if group.id == id { column.enter(edit group, text) }
    }
  }
}
