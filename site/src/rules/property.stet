// One property, and the bill that it gets.
import json { Json }
import ./amounts { Amount, Cap, Rate, Usd, raised_by, tax }
import ./terms { Terms }

// One property's value in one year, and how much of that is exempt.
pub data Assessment is Json { value: Amount = 0, exemption: Amount = 0 }

pub fn Assessment.taxable(self) -> Amount {
  claim result == max(@value - @exemption, 0)

  if @exemption >= @value { 0 } else { @value - @exemption }
}

// What's typed or loaded for one property. `billed` is last year's bill, for a property that didn't
// pay the plain rate, as when a cap was already holding it down.
pub data Figures {
  before: Assessment = Assessment {},
  now: Assessment = Assessment {},
  billed: Amount? = none,
}

// A property as it's billed: its own figures, and its group's cap.
pub data Property is Json {
  before: Assessment = Assessment {},
  now: Assessment = Assessment {},
  cap: Cap? = none,
  billed: Amount? = none,
}

pub fn Figures.under(self, cap: Cap?) -> Property {
  claim result.before == @before and result.now == @now and result.billed == @billed
  claim result.cap == cap

  Property { before: @before, now: @now, cap, billed: @billed }
}

pub fn Property.last_bill(self, terms: Terms) -> Amount {
  claim if @billed is some(entered) { result == entered }
  claim if @billed is none { result == tax(@before.taxable(), terms.last_rate) }

  @billed else tax(@before.taxable(), terms.last_rate)
}

// A property that paid nothing has no cap this year, since any cap would hold it at nothing.
pub fn Property.cap_in_force(self, terms: Terms) -> Cap? {
  claim result == if @limit(terms) is none { none } else { @cap }

  if @last_bill(terms) == 0 { none } else { @cap }
}

// The highest bill that the cap allows, if one is in force.
pub fn Property.limit(self, terms: Terms) -> Usd? {
  claim (result is none) == (@cap is none or @last_bill(terms) == 0)
  claim if result is some(limit) and @cap is some(cap) {
    allowed = @last_bill(terms).units * (10_000 + cap.units)
    limit.units * 10_000 <= allowed < (limit.units + 1) * 10_000
  }

  cap = try @cap
  last = @last_bill(terms)
  if last == 0 { none } else { raised_by(last, cap) }
}

// What the rate and the minimum bill ask of a property, before any cap.
pub fn Property.asked(self, terms: Terms, rate: Rate) -> Amount {
  spec taxable = @now.taxable()
  spec taxed = tax(taxable, rate)
  spec minimum = terms.minimum
  claim result
    == if taxed >= minimum { taxed } else if taxable < minimum { taxable } else { minimum }

  // The minimum lowers nothing, and never asks for more than there is to tax.
  claim taxed <= result <= taxable

  max(tax(@now.taxable(), rate), min(terms.minimum, @now.taxable()))
}

pub fn Property.bill(self, terms: Terms, rate: Rate) -> Amount {
  spec full = @asked(terms, rate)
  spec last = @last_bill(terms).units

  // No bill breaks its cap, even by part of a cent, or to reach the minimum.
  claim if last > 0 and @cap is some(cap) { result.units * 10_000 <= last * (10_000 + cap.units) }

  // A property that paid nothing pays all that's asked, and no cap holds any bill at nothing.
  claim if last == 0 { result == full }
  claim (result == 0) == (full == 0)

  // Nobody pays more than is asked, or more than their property's taxable value.
  claim result <= full and result <= @now.taxable()

  // Nobody pays less than is asked, unless one more cent would break their cap.
  claim result == full
    or (@cap is some(cap) and (result.units + 1) * 10_000 > last * (10_000 + cap.units))

  // A cap only holds back a rise. It never takes a bill below last year's.
  claim result == full or result.units >= last

  asked = @asked(terms, rate)
  min(asked, @limit(terms) else asked)
}

// What a minimum can do to someone's bill, beside the one that they'd get without it.
pub proof fn minimum_only_tops_up(property: Property, terms: Terms, rate: Rate) {
  spec due = property.bill(terms, rate)
  spec without = property.bill(terms.without_minimum(), rate)

  // With no minimum, a bill is the tax, or its cap's limit if that's less.
  spec taxed = tax(property.now.taxable(), rate)
  claim without == min(taxed, property.limit(terms) else taxed)

  // It lowers no bill, takes none past itself, and bills nobody who has nothing to tax.
  claim due == without or without < due <= terms.minimum
  claim if property.now.taxable() == 0 { due == 0 }

  // Only its taxable value or its cap leaves a bill under the minimum.
  claim due >= terms.minimum or due == property.now.taxable() or property.limit(terms) == due
}

pub fn Property.is_at_cap(self, terms: Terms, rate: Rate) -> Bool {
  claim result == (@now.taxable() > 0 and @limit(terms) == @bill(terms, rate))

  @limit(terms) is some(limit) and @asked(terms, rate) >= limit
}
