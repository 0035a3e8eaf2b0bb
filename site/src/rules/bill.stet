// A sample bill, and the reasons that it differs from last year's.
import ./amounts { Amount, Rate, Usd, tax }
import ./property { Assessment, Property }
import ./terms { Terms }

// The fields between `last` and `due` are changes. Each is what the bill moves by when one more of
// last year's facts is swapped for this year's, in this order. `catch_up` is the gap between what
// was really billed last year and what the plain rate asked.
pub data Bill {
  last: Amount,
  catch_up: Usd,
  revaluation: Usd,
  exemption: Usd,
  rate: Usd,
  minimum: Usd,
  cap: Usd,
  due: Amount,
}

spec fn is_caused_by(change: Usd, cause: Int) -> Bool {
  change == 0 or (change > 0 and cause > 0) or (change < 0 and cause < 0)
}

pub fn Bill.of(property: Property, terms: Terms, rate: Rate) -> Bill {
  claim result.last == property.last_bill(terms)
  claim result.due == property.bill(terms, rate)

  // The reasons account for every cent of the change, and a cap never adds to a bill.
  claim result.due - result.last
    == result.catch_up
      + result.revaluation
      + result.exemption
      + result.rate
      + result.minimum
      + result.cap
  claim result.cap <= 0

  // After each reason, the bill stands at the tax on the facts that have been swapped so far.
  spec caught_up = result.last + result.catch_up
  spec revalued_only = Assessment { ..property.before, value: property.now.value }
  claim caught_up == tax(property.before.taxable(), terms.last_rate)
  claim caught_up + result.revaluation == tax(revalued_only.taxable(), terms.last_rate)
  claim caught_up + result.revaluation + result.exemption
    == tax(property.now.taxable(), terms.last_rate)
  claim result.due - result.cap - result.minimum == tax(property.now.taxable(), rate)
  claim result.due - result.cap == property.asked(terms, rate)

  // Nothing is blamed for a change that it didn't cause, or for one that goes the other way.
  claim is_caused_by(result.revaluation, (property.now.value - property.before.value).units)
  claim is_caused_by(result.exemption, (property.before.exemption - property.now.exemption).units)
  claim is_caused_by(result.rate, (rate - terms.last_rate).units)
  claim is_caused_by(
    result.minimum,
    max(terms.minimum - tax(property.now.taxable(), rate), 0).units,
  )
  claim if result.catch_up != 0 { property.billed is not none }
  claim if result.cap != 0 { property.limit(terms) == result.due }

  last = property.last_bill(terms)
  plain = tax(property.before.taxable(), terms.last_rate)
  revalued = tax(max(property.now.value - property.before.exemption, 0), terms.last_rate)
  exempted = tax(property.now.taxable(), terms.last_rate)
  taxed = tax(property.now.taxable(), rate)
  asked = property.asked(terms, rate)
  due = property.bill(terms, rate)

  Bill {
    last,
    catch_up: plain - last,
    revaluation: revalued - plain,
    exemption: exempted - revalued,
    rate: taxed - exempted,
    minimum: asked - taxed,
    cap: due - asked,
    due,
  }
}

pub fn Bill.change(self) -> Usd {
  claim @last + result == @due

  @due - @last
}
