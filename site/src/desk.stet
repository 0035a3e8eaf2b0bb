// The budget that's being worked on, and every way to change it.
import storage
import ./entries { Setting }
import ./examples
import ./rules/budget { Budget, Precision }
import ./rules/report { Report }

live saved = storage.slot("budget", examples.budget(:falling_rate))

pub live budget: Budget = @saved.value
pub live report = Report.of(@budget)

// Fails with a `typed.Problem`, and changes nothing, if the text won't do.
pub fn enter(entry: Setting, text: Str) {
  var changed = copy @budget
  entry.enter(edit changed, text.trim())
  set_budget(changed)
}

pub fn set_precision(precision: Precision) { set_budget(Budget { ..@budget, precision }) }

pub fn set_budget(changed: Budget) { @saved.set(changed) }
