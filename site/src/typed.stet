// Reads numbers as people type them, or paste them from a spreadsheet. Nothing is ever rounded.
import ./rules/amounts { Amount, Cap, Collection, Mills, Percent, Rate, Usd, max_rate }
import ./rules/budget { Precision, Unit }
import ./rules/group { Count, max_count }
import ./show

// What's wrong with an entry, as a sentence for whoever made it.
pub data Problem { message: Text }

pub fn refuse(message: Str) -> never { fail Problem { message } }

pub fn name(text: Str) -> Text {
  if text.is_empty() { refuse("Enter a name.") }
  text
}

pub fn amount(text: Str) -> Amount {
  digits = with_exponent(text.strip_prefix("$") else text)

  // Otherwise "250.000", meant as a quarter of a million, would be $250.
  if digits.cut('.').1 is some(fraction) and is_three_digits(fraction) {
    refuse("Use commas for thousands, and a point only for cents.")
  }

  number = Usd.read(digits) else refuse("Enter dollars, such as 250,000 or 1.2m.")
  Amount.of(number) else refuse("Enter from $0 to $5 trillion.")
}

pub fn amount_or_zero(text: Str) -> Amount {
  if text.is_empty() { 0 } else { amount(text) }
}

pub fn count(text: Str) -> Count {
  hint = "Enter a whole number from 1 to {max_count.with_commas()}."
  Count.of(without_commas(text).to_int() else refuse(hint)) else refuse(hint)
}

pub fn cap(text: Str) -> Cap {
  Cap.of(percent(text)) else refuse("Enter from 0% to 1,000%, or nothing for no cap.")
}

pub fn collection(text: Str) -> Collection {
  Collection.of(percent(text)) else refuse("Enter more than 0%, and at most 100%.")
}

// A rate per $100 has one more place than the same rate in mills.
type Quoted = Decimal(7)

pub fn rate(text: Str, unit: Unit) -> Rate {
  hint = "Enter a rate from 0 to {show.rate(max_rate, Precision { unit, places: 0 })}, "
    + "with up to 6 decimals."
  quoted = Quoted.read(text) else refuse(hint)
  divisor = 10 / unit.mills
  if quoted.units % divisor != 0 { refuse(hint) }
  Rate.of(Mills.units(quoted.units / divisor)) else refuse(hint)
}

fn percent(text: Str) -> Percent {
  Percent.read(without_commas(text.strip_suffix("%") else text))
    else refuse("Enter a percentage, with up to 2 decimals.")
}

// Turns "1,200k" into "1200e3", which a Decimal can read.
fn with_exponent(text: Str) -> Text {
  lower = text.lower_ascii()
  for (suffix, exponent) in [("k", 3), ("m", 6), ("b", 9)] {
    if lower.strip_suffix(suffix) is some(digits) { return "{without_commas(digits)}e{exponent}" }
  }

  without_commas(text)
}

// A comma may only separate thousands. Otherwise "2,5", meant as two and a half, would be 25.
fn without_commas(text: Str) -> Text {
  if not text.has(',') { return text.trim() }

  (whole, fraction) = text.trim().cut('.')
  parts = whole.split(',').list()
  is_grouped = 1 <= parts[0].size <= 3 and parts[1..].all(is_three_digits)
  if not is_grouped or whole.starts_with("0") or (fraction else "").has(',') {
    refuse("Use commas only for thousands, and a point for decimals.")
  }

  text.trim().replace(",", "")
}

fn is_three_digits(part: Str) -> Bool { part.size == 3 and part.bytes.all(byte => byte.is_digit()) }
