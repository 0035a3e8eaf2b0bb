// One property's bill at the answer's rate, and the reasons that it changed.
import ../rules/amounts { Usd }
import ../rules/bill { Bill }
import ../rules/property { Property }
import ../rules/report { Report }
import ../show
import ./bar { Bar, Change }

// One reason, and the sums that it takes a bill from and to.
data Reason { title: Text, detail: Text, from: Usd, to: Usd }

fn reasons_of(report: Report, property: Property, bill: Bill) -> List<Reason> {
  (before, now) = (property.before, property.now)
  last_rate = show.rate(report.terms().last_rate, report.budget.precision)
  rate = show.rate(report.answer.rate, report.budget.precision)
  changes: List<(Text, Text, Usd)> = [
    ("Catching up", "to what last year’s rate asked", bill.catch_up),
    ("Revaluation", from_to(before.value, now.value), bill.revaluation),
    ("Exemption", from_to(before.exemption, now.exemption), bill.exemption),
    ("New rate", "{last_rate} → {rate}", bill.rate),
    ("Minimum bill", least_asked(report.terms().minimum, now.taxable()), bill.minimum),
    ("Cap", "a rise of at most {show.percent(property.cap else 0)}", bill.cap),
  ]

  var reasons = List<Reason>(), from: Usd = bill.last
  for (title, detail, change) in changes {
    if change != 0 {
      reasons.push(Reason { title, detail, from, to: from + change })
    }

    from += change
  }

  reasons
}

fn from_to(before: Usd, now: Usd) -> Text { "{show.dollars(before)} → {show.dollars(now)}" }

fn least_asked(minimum: Usd, taxable: Usd) -> Text {
  if taxable < minimum {
    return "{show.dollars(minimum)}, limited to the taxable value"
  }

  "at least {show.dollars(minimum)}"
}

pub view Receipt(title: Str, report: Report, property: Property) {
  bill = Bill.of(property, report.terms(), report.answer.rate)
  reasons = reasons_of(report, property, bill)
  high = max(reasons.map(reason => reason.to).max() else 0, bill.last)

  <div class="receipt">
    <h3>{title}</h3>
    <Total title="Last year" amount={bill.last} taxable={property.before.taxable()} high={high}/>
    for reason in reasons key reason.title {
      <div class="receipt-row">
        <div>{reason.title}<small>{reason.detail}</small></div>
        <Bar from={reason.from} to={reason.to} low={0} high={high}/>
        <span class="amount"><Change amount={reason.to - reason.from}/></span>
      </div>
    }
    <Total title="This year" amount={bill.due} taxable={property.now.taxable()} high={high}/>
  </div>
}

view Total(title: Str, amount: Usd, taxable: Usd, high: Usd) {
  <div class="receipt-row total">
    <div><b>{title}</b><small>"on {show.dollars(taxable)} taxable"</small></div>
    <Bar from={0} to={amount} low={0} high={high}/>
    <b class="amount">{show.money(amount)}</b>
  </div>
}
