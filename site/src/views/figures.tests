// Reads every figure back from the page, beside its label, and compares it with the plain model.
// These also run the rules as the JavaScript that a browser gets.
import test_tabs { BrowserTab, css }
import ../drawn { drawn_city, drawn_roll }
import ../examples { group }
import ../fixtures { alike_of, capped_town, town }
import ../model { plain_at_cap, plain_levy, plain_payers, plain_report }
import ../rules/amounts { Rate, Usd, max_amount }
import ../rules/budget { Budget }
import ../rules/report { Line, Report }
import ../show { dollars, growth, money, share, signed_money }
import ../story
import ./steps { open_budget }

with test_tabs

fn quoted(report: Report, rate: Rate) -> Text { show.rate(rate, report.budget.precision) }

fn expect_answer(tab: BrowserTab, report: Report) {
  (budget, shortfall) = (report.budget, report.answer.shortfall)
  expect tab.texts(css(".rates :is(dt, dd)")) == [
    match shortfall {
      _ if shortfall > report.unlimited.shortfall => "Allowed rate that raises most"
      _ if shortfall > 0 => "Rate that raises most"
      else => "New rate"
    },
    quoted(report, report.answer.rate),
    "{budget.precision.unit.label} of taxable value",
    "Revenue-neutral",
    report.neutral_rate.map(rate => quoted(report, rate)) else "None",
    match report.neutral_rate {
      some(rate) => "would levy {dollars(Usd.units(plain_levy(budget, rate.units)))}, "
        + "the least that reaches last year’s"
      none => "no rate raises as much as last year"
    },
    "Last year",
    quoted(report, budget.base.last_rate),
    "levied {dollars(report.last_levy)}",
  ]
  expect tab.count(css(".rates .short")) == if shortfall > 0 { 1 } else { 0 }
  expect rows(tab, ".sums :is(dt, dd)", 2) == [
    "Levy | {money(report.levy)}",
    "Collected at {show.percent(budget.collection)} | {money(report.revenue)}",
    "Needed | {money(budget.target)}",
    "{if shortfall > 0 { "Shortfall" } else { "Left over" }} | "
      + money((report.revenue - budget.target).abs()),
  ]
  var sentences: List<Text> = [story.headline(report), story.reasoning(report)]
  if story.against_neutral(report) is some(sentence) { sentences.push(sentence) }
  if story.first_bills(report) is some(sentence) { sentences.push(sentence) }
  if story.effect_of_minimum(report) is some(sentence) { sentences.push(sentence) }
  expect tab.texts(css(".answer hgroup > *")) == sentences
}

fn expect_climb(tab: BrowserTab, report: Report) {
  (rate, shortfall) = (report.answer.rate, report.answer.shortfall)
  verdict: Text = if shortfall > 0 { "{money(shortfall)} short" } else { "which is enough" }
  expect tab.texts(css(".readout"))
    == ["At {quoted(report, rate)} the city collects {money(report.revenue)}, {verdict}."]
  expect tab.texts(css(".plot :is(.target, .solution)"))
    == ["Needed: {dollars(report.budget.target)}", quoted(report, rate)]
  expect rows(tab, ".lane :is(.group-name, .due, .state)", 3) == report.lines.map(line => {
    state: Text = match line.cap_rate {
      _ if line.group.members is :loaded(_) and line.group.cap is not none =>
        "{plain_at_cap(report.budget, line.group, rate.units)} of {plain_payers(line.group).size} "
          + "at their cap"
      some(from) => "{if from <= rate { "capped" } else { "caps" }} at {quoted(report, from)}"
      none => if line.group.cap is none or line.bill.last == 0 { "no cap" } else { "cap never met" }
    }

    "{line.group.name} | {money(line.bill.due)} | {state}"
  })
}

fn expect_bills(tab: BrowserTab, report: Report) {
  expect rows(tab, ".choices :is(.group-name, .amount)", 3) == report.lines.map(line => {
    "{line.group.name} | {money(line.bill.due)} | {growth(line.bill.last, line.bill.due)}"
  })

  for i, line in report.lines {
    tab.click(css("[role=tab]:nth-of-type({i + 1})"))
    expect tab.texts(css("[aria-selected=true] .group-name")) == [line.group.name]
    whose = line.sample.number.map(number => "parcel {number}") else "a typical bill"
    expect tab.texts(css("#bills h3")) == ["{line.group.name}: {whose}"]
    expect_receipt(tab, line)
  }
}

fn expect_receipt(tab: BrowserTab, line: Line) {
  bill = line.bill
  reasons: List<(Text, Usd)> = [
    ("Catching up", bill.catch_up),
    ("Revaluation", bill.revaluation),
    ("Exemption", bill.exemption),
    ("New rate", bill.rate),
    ("Minimum bill", bill.minimum),
    ("Cap", bill.cap),
  ]

  var expected: List<(Text, Text)> = [("Last year", money(bill.last))]
  for (title, change) in reasons {
    if change != 0 { expected.push((title, signed_money(change))) }
  }

  expected.push(("This year", money(bill.due)))
  expect tab.texts(css(".receipt-row .amount")) == expected.map(row => row.1)
  for i, row in tab.texts(css(".receipt-row")) { expect row.starts_with(expected[i].0) }
}

fn expect_burden(tab: BrowserTab, report: Report) {
  expect tab.texts(css("#burden th"))
    == ["Group", "Last year", "This year", "Change", "Moved by caps"]
  var expected = report.lines.map(
    line => burden_row(report, line.group.name, line.last_total, line.total, line.shift)
  )
  moved = report.lines.sum(line => line.shift)
  expected.push(burden_row(report, "The whole levy", report.last_levy, report.levy, moved))
  expect rows(tab, "#burden td :is(.group-name, b, .figure, small)", 7) == expected

  // The column's total is the gap between the levy and the one that's given for no caps.
  (rate, levy) = (quoted(report, report.uncapped_rate), dollars(report.levy - moved))
  lowest = "{rate} is the lowest rate that would levy as much as the answer"
  without_caps = match report.answer.shortfall {
    0 => "With no caps, the rate would be {rate} and the levy {levy}."
    _ if report.uncapped_rate == 0 =>
      "With no caps, the minimum bills alone would levy {levy}, so {lowest}."
    else => "With no caps, {lowest}, and it would levy {levy}."
  }

  expect tab.has_text(css("#burden hgroup"), without_caps)
    == report.lines.any(line => line.shift != 0)
}

fn burden_row(report: Report, name: Str, last: Usd, total: Usd, shift: Usd) -> Text {
  "{name} | {money(last)} | {share(last, report.last_levy)} | {money(total)} | "
    + "{share(total, report.levy)} | {signed_money(total - last)} | {signed_money(shift)}"
}

fn rows(tab: BrowserTab, cells: Str, width: Int) -> List<Text> {
  tab.texts(css(cells)).chunks(width).map(row => row.join(" | "))
}

fn expect_figures(budget: Budget) {
  tab = open_budget(budget)
  report = plain_report(budget)
  expect_answer(tab, report)
  expect_climb(tab, report)
  expect_bills(tab, report)
  expect_burden(tab, report)

  // Each figure that has a sign has its color too, and no other has.
  signed = ":is(.figure, .choices .amount)"
  figures = tab.texts(css(signed))
  expect tab.texts(css("{signed}.rise")) == figures.filter(it => it.starts_with("+") or it == "new")
  expect tab.texts(css("{signed}.fall")) == figures.filter(it => it.starts_with("−"))
}

// A page is slow to open, so the seeds are few. The rules' own tests try thousands.
test "the page shows the model's figures for a likely city" {
  expect_figures(drawn_city(u32(each(0..12))))
}

test "the page shows the model's figures for a likely roll" {
  expect_figures(drawn_roll(u32(each(0..8))))
}

test "the page shows the model's figures when a cent short, with an unmet cap and no neutral rate" {
  var budget = capped_town(76_000.01)
  alike_of(edit budget.base.groups[0]).figures.now.exemption = 300_000
  expect_figures(budget)
}

test "the page shows the model's figures when a ceiling causes all of a shortfall, or part" {
  expect_figures(Budget { ..capped_town(each(250_000, 300_000)), ceiling: 8.0005 })
}

test "the page shows the model's figures when one cap takes all of a minimum, and another a part" {
  var budget = Budget { ..town(), target: 251_750 }
  budget.base.minimum = 7000
  expect_figures(budget)
}

test "the page shows the model's figures for a reason that's worth a cent" {
  var budget = town()
  alike_of(edit budget.base.groups[0]).figures.billed = 1799.99
  expect_figures(budget)
}

test "the page shows the model's figures for sums too large for JavaScript's own numbers" {
  set_time_limit(120s)
  var budget = Budget { ..town(), target: max_amount - 0.01, collection: 0.07 }
  budget.precision.places = 6
  budget.base.groups = List.filled_by(20, id => {
    group(id, "Ward {id}", 1, (max_amount - 7.77, max_amount - 0.03))
  })

  expect_figures(budget)
}
