// A report in plain sentences.
import ./rules/amounts { Rate, tax }
import ./rules/budget { Budget }
import ./rules/report { Obstacle, Raises, Report, Tally }
import ./show

pub fn headline(report: Report) -> Text {
  short = "{report.budget.name} {show.dollars(report.answer.shortfall)} short"
  match report.obstacle() {
    none if report.is_held_by_ceiling() => "The ceiling leaves {short}."
    some(_) if report.is_held_by_ceiling() => "Even the highest rate allowed leaves {short}."
    some(:nothing_to_tax) => "Having nothing to tax leaves {short}."
    some(:caps) => "The caps leave {short}."
    some(:more_than_caps | :too_little_value) => "Even the highest rate leaves {short}."
    none => rate_and_bills(report)
  }
}

fn rate_and_bills(report: Report) -> Text {
  Tally { billed, rising, .. } = report.tally()
  bills = match rising {
    0 => "no bill rises"
    _ if rising == billed => "every bill rises"
    1 => "1 of {billed.with_commas()} bills rises"
    else => "{rising.with_commas()} of {billed.with_commas()} bills rise"
  }

  (last_rate, rate) = (report.terms().last_rate, report.answer.rate)
  is_surprising = if rising > 0 { rate < last_rate } else { rate > last_rate }
  "The rate {rate_movement(report)}, {if is_surprising { "yet" } else { "and" }} {bills}."
}

fn rate_movement(report: Report) -> Text {
  (last_rate, rate) = (report.terms().last_rate, report.answer.rate)
  if rate == last_rate { return "stays the same" }
  if last_rate == 0 { return "rises from zero" }

  percent = F64((rate - last_rate).abs()) * 100.0 / F64(last_rate)
  size = if percent < 0.1 { "slightly" } else { "{percent.to_fixed(1)}%" }
  "{if rate > last_rate { "rises" } else { "falls" }} {size}"
}

// The headline leaves these out, since a first bill isn't a rise.
pub fn first_bills(report: Report) -> Text? {
  match report.tally().first {
    0 => none
    1 => "1 property gets a first bill."
    count => "{count.with_commas()} properties get a first bill."
  }
}

pub fn effect_of_minimum(report: Report) -> Text? {
  Raises { bills, total } = report.raises()
  match bills {
    0 => none
    1 => "The minimum raises 1 bill by {show.money(total)}."
    else => "The minimum raises {bills.with_commas()} bills by {show.money(total)} in all."
  }
}

pub fn against_neutral(report: Report) -> Text? {
  (rate, neutral) = (report.answer.rate, try report.neutral_rate)
  side = if rate > neutral { "above" } else if rate < neutral { "below" } else { "at" }
  "The rate is {side} the revenue-neutral rate of {show.rate(neutral, report.budget.precision)}."
}

// Says why the answer is the answer.
pub fn reasoning(report: Report) -> Text {
  budget = report.budget
  target = show.dollars(budget.target)
  if report.is_held_by_ceiling() {
    most =
      "No allowed rate brings in more than {show.dollars(report.revenue)} of the {target} needed."
    obstacle = report.obstacle()
      else return "{most} The target needs {with_unit(report.unlimited.rate, budget)}."
    return "{most} A higher rate would bring in more, but none would meet the target. "
      + out_of_reach(report, obstacle)
  }

  if report.obstacle() is some(obstacle) { return out_of_reach(report, obstacle) }
  if budget.target == 0 { return "There’s nothing to raise, so the rate is zero." }
  if report.answer.rate == 0 {
    return "The minimum bills alone are enough, so the rate is zero. They bring in "
      + "{show.dollars(report.revenue)}, and {target} is needed."
  }

  "{with_unit(report.answer.rate, budget)} is the lowest rate that brings in {target}. "
    + one_step_lower(report)
}

// Says why no rate would meet the target, whether or not it's allowed.
fn out_of_reach(report: Report, obstacle: Obstacle) -> Text {
  budget = report.budget
  rate = with_unit(report.unlimited.rate, budget)
  revenue = show.dollars(budget.revenue(report.unlimited.rate))
  target = show.dollars(budget.target)
  all_capped = "At {rate}, every taxed property is at its cap. That brings in {revenue} of the "
    + "{target} needed"

  match obstacle {
    :nothing_to_tax => "Add a group whose new value is more than its exemption."
    :caps if budget.is_reachable_without_caps(budget.highest_rate()) =>
      "{all_capped}, and no higher rate brings in a cent more."
    :caps => "{all_capped}, and no higher rate brings in a cent more. With no caps, the target "
      + "would still need a rate over the ceiling."
    :more_than_caps => "{all_capped}, which is more than any rate would bring in with no caps."
    :too_little_value => "At {rate}, every bill is at its cap or takes the whole taxable "
      + "value. That brings in {revenue} of the {target} needed."
  }
}

fn with_unit(rate: Rate, budget: Budget) -> Text {
  "{show.rate(rate, budget.precision)} {budget.precision.unit.label}"
}

fn one_step_lower(report: Report) -> Text {
  budget = report.budget
  lower = report.answer.rate - budget.precision.step()
  missing = show.dollars(budget.target - budget.revenue(lower))
  "At {show.rate(lower, budget.precision)}, {budget.name} would be {missing} short."
}

const last_column = "The last column is how much more or less each group pays than it would then."

pub fn effect_of_caps(report: Report) -> Text {
  if report.lines.all(line => line.shift == 0) {
    return "Caps move nothing between the groups at this rate."
  }

  rate = show.rate(report.uncapped_rate, report.budget.precision)
  levy = show.dollars(report.uncapped_levy)
  is_short = report.answer.shortfall > 0

  // No rate is lower than zero, so that levy may be far more than is needed.
  is_all_minimums = report.uncapped_rate == 0

  // A city that's short might go on to a higher rate than this, if it had no caps.
  match (is_short, is_all_minimums) {
    (false, false) =>
      "With no caps, the rate would be {rate} and the levy {levy}. {last_column} Its total is the "
        + "gap between the two levies, which comes from rounding."
    (false, true) =>
      "With no caps, the rate would be {rate} and the levy {levy}. {last_column} Its total is the "
        + "gap between the two levies. With no caps, the minimum bills alone would make that levy."
    (true, false) =>
      "With no caps, {rate} is the lowest rate that would levy as much as the answer, and it would "
        + "levy {levy}. {last_column} Its total is the gap between the two levies, which comes "
        + "from rounding."
    (true, true) =>
      "With no caps, the minimum bills alone would levy {levy}, so {rate} is the lowest rate that "
        + "would levy as much as the answer. {last_column} Its total is the gap between the two "
        + "levies."
  }
}

// The rule of thumb that explains a rising bill under a falling rate.
pub fn break_even(report: Report) -> Text? {
  (terms, rate) = (report.terms(), report.answer.rate)
  if rate == 0 or rate >= terms.last_rate { return none }

  growth = (F64(terms.last_rate - rate) * 100.0 / F64(rate)).to_fixed(1).with_commas()
  rule = "The lower rate makes up for a gain of about {growth}% in taxable value. A property that "
    + "gained more is asked for more, up to its cap."
  is_caught_up = report.lines.all(line => {
    line.group.all(it => it.last_bill(terms) == tax(it.before.taxable(), terms.last_rate))
  })

  is_all_tax = terms.minimum == 0 or report.lines.all(line => {
    line.group.all(it => it.asked(terms, rate) == tax(it.now.taxable(), rate))
  })

  var left_out = List<Text>()
  if not is_caught_up {
    left_out.push("the catching up from a last bill that was entered")
  }

  if not is_all_tax { left_out.push("the minimum bill") }
  if left_out.is_empty() { rule } else { "{rule} That leaves out {left_out.join(", and ")}." }
}
