// A typical bill from each group, and the reasons that the chosen one changed.
import widgets/tabs
import ../rules/amounts { Usd }
import ../rules/bill { Bill }
import ../rules/group { GroupId, Property }
import ../rules/report { Report }
import ../show
import ../story
import ./bar { Bar, Change }
import ./swatch { GroupName }

pub view Bills(report: Report) {
  var chosen: GroupId? = none

  first = report.lines.first() else return
  shown = report.lines.first_where(line => line.group.id == @chosen) else first

  <section id="bills" aria-label="Sample bills">
    <hgroup>
      <h2>"Sample bills"</h2>
      <p>
        if story.break_even(report) is some(rule) { "{rule} " }
        <span class="screen-only">"Choose a group to see what moved its bill."</span>
      </p>
    </hgroup>
    <div class="samples">
      <tabs.Tabs
        id="samples"
        class="choices"
        aria-label="Groups’ bills"
        is_vertical
        items={report.lines}
        selected={shown}
        on.select={@chosen = value.group.id}
      >
        view label(line) {
          <span>
            <GroupName group={line.group}/>
            if line.sample.number is some(number) {
              <small class="number">"Parcel {number}"</small>
            }
          </span>
          <span class="amount">{show.money(line.bill.due)}</span>
          <span
            class="amount"
            class.rise={line.bill.change() > 0}
            class.fall={line.bill.change() < 0}
          >
            {show.growth(line.bill.last, line.bill.due)}
          </span>
        }
      </tabs.Tabs>
      <tabs.Panel id="samples" class="panel receipt">
        <h3>
          "{shown.group.name}: "
          if shown.sample.number is some(number) { "parcel {number}" } else { "a typical bill" }
        </h3>
        <Receipt report={report} property={shown.sample.property} bill={shown.bill}/>
      </tabs.Panel>
    </div>
  </section>
}

// One reason, and the sums that it takes a bill from and to.
data Step { title: Text, detail: Text, from: Usd, to: Usd }

fn steps_of(report: Report, property: Property, bill: Bill) -> List<Step> {
  (before, now) = (property.before, property.now)
  last_rate = show.rate(report.budget.roll.last_rate, report.budget.precision)
  rate = show.rate(report.answer.rate, report.budget.precision)
  reasons: List<(Text, Text, Usd)> = [
    ("Catching up", "to what last year’s rate asked", bill.catch_up),
    ("Revaluation", from_to(before.value, now.value), bill.revaluation),
    ("Exemption", from_to(before.exemption, now.exemption), bill.exemption),
    ("New rate", "{last_rate} → {rate}", bill.rate),
    ("Cap", "a rise of at most {show.percent(property.cap else 0)}", bill.cap),
  ]

  var steps = List<Step>(), from: Usd = bill.last
  for (title, detail, change) in reasons {
    if change != 0 { steps.push(Step { title, detail, from, to: from + change }) }
    from += change
  }

  steps
}

fn from_to(before: Usd, now: Usd) -> Text { "{show.dollars(before)} → {show.dollars(now)}" }

view Receipt(report: Report, property: Property, bill: Bill) {
  steps = steps_of(report, property, bill)
  high = max(steps.map(step => step.to).max() else 0, bill.last)

  <Total title="Last year" amount={bill.last} taxable={property.before.taxable()} high={high}/>
  for step in steps key step.title {
    <div class="step">
      <div>{step.title}<small>{step.detail}</small></div>
      <Bar from={step.from} to={step.to} low={0} high={high}/>
      <span class="amount"><Change amount={step.to - step.from}/></span>
    </div>
  }
  <Total title="This year" amount={bill.due} taxable={property.now.taxable()} high={high}/>
}

view Total(title: Str, amount: Usd, taxable: Usd, high: Usd) {
  <div class="step total">
    <div><b>{title}</b><small>"on {show.dollars(taxable)} taxable"</small></div>
    <Bar from={0} to={amount} low={0} high={high}/>
    <b class="amount">{show.money(amount)}</b>
  </div>
}
