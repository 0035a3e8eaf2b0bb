// Each thing in a budget that can be typed: how it's shown, and how an entry changes it.
import ./rules/budget { Budget }
import ./show
import ./typed

pub table Setting | label: Str {
  city            | "City"
  target          | "Revenue needed"
  collection      | "Expected collection"
  last_rate       | "Last year’s rate"
}

pub fn Setting.shown(self, budget: Budget) -> Text {
  match self {
    :city => budget.name
    :target => show.dollars(budget.target)
    :collection => show.percent(budget.collection)
    :last_rate => show.rate(budget.roll.last_rate, budget.precision)
  }
}

pub fn Setting.enter(self, edit budget: Budget, text: Str) {
  match self {
    :city => budget.name = typed.name(text)
    :target => budget.target = typed.amount(text)
    :collection => budget.collection = typed.collection(text)
    :last_rate => budget.roll.last_rate = typed.rate(text, budget.precision.unit)
  }
}
