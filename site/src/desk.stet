// The budget that's being worked on.
import ./examples
import ./rules/report { Report }

pub var budget = examples.budget(:falling_rate)
pub live report = Report.of(@budget)
