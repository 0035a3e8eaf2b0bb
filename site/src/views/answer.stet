// The top of the report: the rate, how it compares, and how its levy becomes revenue.
import ../rules/report { Report }
import ../show
import ../story

pub view Answer(report: Report) {
  <section id="answer" class="answer" aria-label="The answer">
    <hgroup role="status">
      <h2>{story.headline(report)}</h2>
      <p>{story.reasoning(report)}</p>
      if story.against_neutral(report) is some(sentence) { <p class="neutral">{sentence}</p> }
      if story.first_bills(report) is some(sentence) { <p class="first-bills">{sentence}</p> }
      if story.effect_of_minimum(report) is some(sentence) { <p class="minimum">{sentence}</p> }
    </hgroup>
    <div class="figures">
      <Rates report={report}/>
      <Sums report={report}/>
    </div>
  </section>
}

view Rates(report: Report) {
  precision = report.budget.precision

  <dl class="rates">
    <div class="chosen" class.short={report.answer.shortfall > 0}>
      <dt>
        if report.is_held_by_ceiling() {
          "Allowed rate that raises most"
        } else if report.answer.shortfall > 0 {
          "Rate that raises most"
        } else {
          "New rate"
        }
      </dt>
      <dd>{show.rate(report.answer.rate, precision)}</dd>
      <dd>"{precision.unit.label} of taxable value"</dd>
    </div>
    <div>
      <dt>"Revenue-neutral"</dt>
      if report.neutral_rate is some(rate) {
        <dd>{show.rate(rate, precision)}</dd>
        levy = show.dollars(report.budget.base.levy(rate))
        <dd>"would levy {levy}, the least that reaches last year’s"</dd>
      } else {
        <dd>"None"</dd>
        <dd>"no rate raises as much as last year"</dd>
      }
    </div>
    <div>
      <dt>"Last year"</dt>
      <dd>{show.rate(report.budget.base.last_rate, precision)}</dd>
      <dd>"levied {show.dollars(report.last_levy)}"</dd>
    </div>
  </dl>
}

view Sums(report: Report) {
  <dl class="sums">
    <div><dt>"Levy"</dt><dd>{show.money(report.levy)}</dd></div>
    <div>
      <dt>"Collected at {show.percent(report.budget.collection)}"</dt>
      <dd>{show.money(report.revenue)}</dd>
    </div>
    <div><dt>"Needed"</dt><dd>{show.money(report.budget.target)}</dd></div>
    if report.answer.shortfall > 0 {
      <div class="danger"><dt>"Shortfall"</dt><dd>{show.money(report.answer.shortfall)}</dd></div>
    } else {
      <div><dt>"Left over"</dt><dd>{show.money(report.revenue - report.budget.target)}</dd></div>
    }
  </dl>
}
