import ./drawn { drawn_city, drawn_roll }
import ./examples
import ./fixtures { alder_falls_with, alike_of, capped_town, required_columns, town }
import ./model { plain_levy, plain_report, plain_revenue }
import ./rules/amounts { Amount, Usd, max_rate }
import ./rules/budget { Budget, Precision }
import ./rules/tax_base { TaxBase }

fn needing(target: Amount) -> Report { Report.of(Budget { ..town(), target }) }

test "the headline says what the rate and the bills do" {
  expect headline(needing(244_530)) == "The rate falls 10.0%, yet 110 of 111 bills rise."
  expect headline(needing(164_350)) == "The rate falls 50.0%, and no bill rises."
  expect headline(needing(251_750)) == "The rate stays the same, and 110 of 111 bills rise."
  expect headline(needing(251_751)) == "The rate rises slightly, and 110 of 111 bills rise."
  expect headline(needing(259_350)) == "The rate rises 50.0%, and every bill rises."
}

test "the headline counts a single bill, and leaves out one that stays the same" {
  // At 15 mills the plant's bill rises, and the others are held to last year's.
  var budget = Budget { ..town(), target: 241_300 }
  for edit group in budget.base.groups[..2] { group.cap = 0 }
  expect headline(Report.of(budget)) == "The rate rises 50.0%, and 1 of 111 bills rises."
}

test "a rate that rises can leave every bill lower" {
  var budget = Budget { ..town(), target: 19_000 }
  budget.base.groups = [examples.group(0, "Mill", 1, (3_000_000, 1_000_000))]
  expect headline(Report.of(budget)) == "The rate rises 100.0%, yet no bill rises."
  budget.base.last_rate = 0
  expect headline(Report.of(budget)) == "The rate rises from zero, yet no bill rises."
  expect first_bills(Report.of(budget)) == "1 property gets a first bill."
  alike_of(edit budget.base.groups[0]).figures.billed = 100
  expect headline(Report.of(budget)) == "The rate rises from zero, and every bill rises."
}

test "a first bill isn't a rise, and a property that never pays isn't counted at all" {
  expect first_bills(Report.of(town())) is none

  // The new flats pay $18,000 at 9 mills, of which $17,100 is collected.
  var budget = Budget { ..town(), target: 261_630 }
  budget.base.groups = budget.base.groups
    + [examples.group(3, "Flats", 20, (0, 100_000)), examples.group(4, "Marsh", 7, (0, 0))]
  expect headline(Report.of(budget)) == "The rate falls 10.0%, yet 110 of 111 bills rise."
  expect first_bills(Report.of(budget)) == "20 properties get a first bill."
  expect first_bills(Report.of(Budget { ..budget, target: 0 })) is none
}

fn with_minimum(budget: Budget, minimum: Amount) -> Report {
  Report.of(Budget { ..budget, base: TaxBase { ..budget.base, minimum } })
}

test "the minimum is said to raise only those bills that it does, by what their caps let it" {
  // At 9 mills the homes are already at their cap. The shops' tax is $5,400 and their limit $6,000,
  // and the plant's tax is $14,400.
  held = Budget { ..town(), target: 300_000, ceiling: 9 }
  expect effect_of_minimum(with_minimum(held, each(0, 3000, 5400))) is none
  expect effect_of_minimum(with_minimum(held, 5400.01))
    == "The minimum raises 10 bills by $0.10 in all."
  expect effect_of_minimum(with_minimum(held, 14_000))
    == "The minimum raises 10 bills by $6,000.00 in all."

  // Now no allowed rate adds to any bill, so the rate is zero and the levy is all minimums.
  expect effect_of_minimum(with_minimum(held, 14_500))
    == "The minimum raises 111 bills by $263,500.00 in all."

  mill = TaxBase { last_rate: 10, groups: [examples.group(0, "Mill", 1, (1000, 1000))] }
  expect effect_of_minimum(with_minimum(Budget { ..town(), target: 1, base: mill }, 50))
    == "The minimum raises 1 bill by $50.00."
}

test "a rate of zero is put down to the minimums only if there's something to raise" {
  // 111 bills of $1,000 bring in $105,450.
  expect reasoning(with_minimum(Budget { ..town(), target: 100_000 }, 1000))
    == "The minimum bills alone are enough, so the rate is zero. They bring in $105,450, and "
      + "$100,000 is needed."
  expect reasoning(with_minimum(Budget { ..town(), target: 0 }, 1000)) == reasoning(needing(0))
  expect reasoning(with_minimum(Budget { ..town(), ceiling: 0 }, 1000))
    .starts_with("No allowed rate brings in more than $105,450 of the $244,530 needed.")
}

test "the rate is set beside the revenue-neutral rate, if there is one" {
  // The town's neutral rate brings in $237,504.94, and each step $7.22.
  (target, side) = each((237_497, "below"), (237_504, "at"), (237_505, "above"))
  expect against_neutral(needing(Amount(target)))
    == "The rate is {side} the revenue-neutral rate of 8.027."

  var budget = capped_town(0)
  alike_of(edit budget.base.groups[0]).figures.now.exemption = 300_000
  expect against_neutral(Report.of(budget)) is none
}

test "a shortfall is stated, with its cause" {
  capped = Report.of(capped_town(300_000))
  expect headline(capped) == "The caps leave Testbury $44,450 short."
  expect reasoning(capped)
    == "At 12.500 per $1,000, every taxed property is at its cap. That brings in $255,550 of the "
      + "$300,000 needed, and no higher rate brings in a cent more."

  // The most that can be levied is $189,000, $60,000 and all of the plant's $1,600,000.
  expect headline(needing(2_000_000)) == "Even the highest rate leaves Testbury $243,450 short."
  expect reasoning(needing(2_000_000))
    == "At 1000.000 per $1,000, every bill is at its cap or takes the whole taxable value. "
      + "That brings in $1,756,550 of the $2,000,000 needed."
}

test "the caps aren't blamed for a shortfall that lifting them wouldn't close" {
  // The town's whole taxable value is $34.6 million, of which 95% is $32,870,000.
  expect headline(Report.of(capped_town(32_870_000))).starts_with("The caps leave")

  beyond = Report.of(capped_town(32_870_000.01))
  expect headline(beyond) == "Even the highest rate leaves Testbury $32,614,450.01 short."
  expect reasoning(beyond)
    == "At 12.500 per $1,000, every taxed property is at its cap. That brings in $255,550 of the "
      + "$32,870,000.01 needed, which is more than any rate would bring in with no caps."
}

test "the ceiling is blamed if a higher rate would meet the target" {
  report = Report.of(Budget { ..town(), ceiling: 8 })
  expect headline(report) == "The ceiling leaves Testbury $7,220 short."
  expect reasoning(report)
    == "No allowed rate brings in more than $237,310 of the $244,530 needed. "
      + "The target needs 9.000 per $1,000."
}

test "both causes are given if a higher rate would bring in more, but never enough" {
  report = Report.of(Budget { ..capped_town(300_000), ceiling: 10 })
  expect headline(report) == "Even the highest rate allowed leaves Testbury $48,250 short."
  expect reasoning(report)
    == "No allowed rate brings in more than $251,750 of the $300,000 needed. A higher rate would "
      + "bring in more, but none would meet the target. "
      + reasoning(Report.of(capped_town(300_000)))
}

test "a ceiling that costs nothing leaves a shortfall's story as it was" {
  budget = capped_town(each(300_000, 40_000_000))
  report = Report.of(Budget { ..budget, ceiling: each(12.5, 20, 1000) })
  expect headline(report) == headline(Report.of(budget))
  expect reasoning(report) == reasoning(Report.of(budget))
}

test "a ceiling whose cost is lost in collection isn't blamed, and the caps are met as stated" {
  // The last step would levy $1.60 more, and it takes $100 to bring in a cent.
  var budget = Budget { ..capped_town(30), collection: 0.01, ceiling: 12.5 }
  alike_of(edit budget.base.groups[2]).figures.billed = 20_001.60
  report = Report.of(budget)
  expect report.answer.rate == 12.5 and headline(report) == "The caps leave Testbury $3.10 short."
  expect reasoning(report).starts_with("At 12.501 per $1,000, every taxed property is at its cap.")
}

test "the story says so if lifting the caps would only run into the ceiling" {
  // With no caps, 20 mills on $34.6 million would bring in $657,400.
  (target, is_said) = each((Amount(657_400), false), (Amount(657_400.01), true))
  report = Report.of(Budget { ..capped_town(target), ceiling: 20.0009 })
  expect headline(report).starts_with("The caps leave")
  expect reasoning(report).ends_with(" would still need a rate over the ceiling.") == is_said
}

test "the reasoning shows that one step lower would miss" {
  expect reasoning(needing(244_530))
    == "9.000 per $1,000 is the lowest rate that brings in $244,530. "
      + "At 8.999, Testbury would be $7.22 short."
  expect reasoning(needing(0)) == "There’s nothing to raise, so the rate is zero."
}

test "the reasoning uses the chosen unit and step" {
  precision = Precision { unit: :per_hundred, places: 2 }
  expect reasoning(Report.of(Budget { ..town(), precision }))
    == "0.90 per $100 is the lowest rate that brings in $244,530. "
      + "At 0.89, Testbury would be $722 short."
}

test "a change in the rate has its size from a tenth of a percent up" {
  // Past 10 mills, only the plant pays more, which brings in $1.52 a step.
  expect headline(needing(251_763.68)).starts_with("The rate rises slightly,")
  expect headline(needing(251_766.72)).starts_with("The rate rises 0.1%,")
}

test "the caps are said to move nothing only if they move nothing for any group" {
  expect effect_of_caps(needing(100_000)) == "Caps move nothing between the groups at this rate."

  var budget = town()
  budget.base.groups = budget.base.groups + [examples.group(3, "Marsh", 1, (0, 0))]
  expect effect_of_caps(Report.of(budget)).starts_with("With no caps, the rate would be 7.440 ")
}

test "the gap between the levies isn't put down to rounding if the minimums make it" {
  // With no caps, 111 bills of $5,000 would be over twice what's needed.
  expect effect_of_caps(with_minimum(town(), 5000))
    == "With no caps, the rate would be 0.000 and the levy $555,000. The last column is how much "
      + "more or less each group pays than it would then. Its total is the gap between the two "
      + "levies. With no caps, the minimum bills alone would make that levy."
  expect effect_of_caps(with_minimum(town(), each(0, 2000)))
    .ends_with(" Its total is the gap between the two levies, which comes from rounding.")
}

// All that it would be true to say of a city with no caps, found by clearing them in the model.
fn truths_without_caps(report: Report) -> List<Text> {
  var cleared = copy report.budget
  for edit group in cleared.base.groups { group.cap = none }
  (then, precision) = (plain_report(cleared), cleared.precision)
  var truths: List<Text> = [
    "the rate would be {show.rate(then.answer.rate, precision)} and the levy {show.dollars(then.levy)}",
  ]

  // This city has to raise just what the answer levies.
  matching = plain_report(Budget { ..cleared, target: report.levy, collection: 100 })
  lowest =
    "{show.rate(matching.answer.rate, precision)} is the lowest rate that would levy as much "
      + "as the answer"
  minimums = show.dollars(Usd.units(plain_levy(cleared, 0)))
  truths.push("{lowest}, and it would levy {show.dollars(matching.levy)}")
  if matching.answer.rate == 0 {
    truths.push("the minimum bills alone would levy {minimums}, so {lowest}")
  }

  if then.answer.rate == 0 { truths.push("the minimum bills alone would make that levy") }
  if plain_revenue(cleared, max_rate.units) < cleared.target.units {
    truths.push("which is more than any rate would bring in")
  } else if then.answer.shortfall > 0 {
    truths.push("the target would still need a rate over the ceiling")
  }

  truths
}

test "whatever is said of a city with no caps is so once they're cleared" (seed: u32) {
  var budget = if seed % 4 == 0 { drawn_roll(seed) } else { drawn_city(seed) }
  budget.target *= [1, 1, 2, 80][seed / 4 % 4]
  report = Report.of(budget)
  truths = truths_without_caps(report)
  for sentence in "{reasoning(report)} {effect_of_caps(report)} ".split_text(". ") {
    if not sentence.contains("no caps") { continue }
    expect truths.any(
      it => sentence == "With no caps, {it}" or sentence.ends_with("{it} with no caps")
    )
  }
}

test "the rule of thumb is left out unless the rate falls, to more than zero" {
  expect break_even(needing(each(0, 251_750, 259_350))) is none
}

test "the rule of thumb owns up to a last bill that breaks it" {
  // The plant lost a fifth of its value and the rate falls, yet its bill rises to $14,400.
  var budget = town()
  alike_of(edit budget.base.groups[2]).figures.billed = 10_000
  expect break_even(Report.of(budget))
    == "The lower rate makes up for a gain of about 11.1% in taxable value. A property that gained "
      + "more is asked for more, up to its cap. That leaves out the catching up from a last bill "
      + "that was entered."
  expect break_even(Report.of(town()))?.contains("leaves out") == false
}

test "the rule of thumb owns up to an entered last bill that isn't its group's sample" {
  file = "{required_columns},Last bill\n1,A,100k,200k,\n2,A,100k,300k,{each("5", "")}"
  report = Report.of(alder_falls_with(100, file))
  expect report.lines[0].sample.number == "1"
  expect break_even(report)?.contains("leaves out") == file.ends_with("5")
}

test "the rule of thumb owns up to the minimum, if that asks more of anyone than the rate" {
  // At 9 mills the homes' tax is $2,430.
  expect break_even(with_minimum(town(), 2430)) == break_even(Report.of(town()))
  expect break_even(with_minimum(town(), 2430.01))?.ends_with(" That leaves out the minimum bill.")
    == true

  var budget = town()
  alike_of(edit budget.base.groups[2]).figures.billed = 10_000
  expect break_even(with_minimum(budget, 2430.01))?.ends_with(" was entered, and the minimum bill.")
    == true
}

test "a rule of thumb that's given outright holds for every bill" (seed: u32) {
  report = Report.of(drawn_city(seed))
  rule = break_even(report) else return
  if rule.contains("leaves out") { return }

  percent = rule.cut_text("about ").1?.cut('%').0.replace(",", "").to_float() else never
  for line in report.lines {
    typical = line.group.typical() else never
    (before, now) = (typical.before.taxable(), typical.now.taxable())
    asked = line.bill.due - line.bill.cap

    // The percentage is rounded to a tenth.
    if F64(now) * 100.0 > F64(before) * (100.1 + percent) { expect asked >= line.bill.last }
    if F64(now) * 100.0 < F64(before) * (99.9 + percent) { expect asked <= line.bill.last }
  }
}

test "any budget's story can be told" (budget: Budget) {
  report = Report.of(budget)
  var told: List<Text> = [headline(report), reasoning(report), effect_of_caps(report)]
  if break_even(report) is some(rule) { told.push(rule) }
  expect told.all(sentence => sentence.ends_with("."))
  expect headline(report).ends_with(" {show.dollars(report.answer.shortfall)} short.")
    == (report.revenue < budget.target)
}

test "each example shows what its summary says" {
  expect headline(Report.of(examples.budget(:falling_rate))).contains(", yet 9,840 of 13,025")
  expect Report.of(examples.budget(:tight_caps)).obstacle() == :caps
  expect Report.of(examples.budget(:new_homes)).lines[1].bill.change() < 0
  expect Report.of(examples.budget(:blank)).obstacle() == :nothing_to_tax
}
