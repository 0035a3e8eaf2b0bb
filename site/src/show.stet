// Figures as the page writes them.
import ./rules/amounts { Percent, Rate, Usd }
import ./rules/budget { Precision }

pub fn money(amount: Usd) -> Text { money_of_cents(amount.units) }

// Leaves off the cents if there are none.
pub fn dollars(amount: Usd) -> Text { dollars_of_cents(amount.units) }

// This takes a sum that's too large for a Usd as well.
pub fn dollars_of_cents(cents: i128) -> Text {
  full = money_of_cents(cents)
  full.strip_suffix(".00") else full
}

fn money_of_cents(cents: i128) -> Text {
  (sign, size) = if cents < 0 { ("−", -cents) } else { ("", cents) }
  whole = "{size / 100}".with_commas()
  "{sign}${whole}.{Int(size % 100).zero_pad(2)}"
}

pub fn signed_money(amount: Usd) -> Text {
  if amount > 0 { "+{money(amount)}" } else { money(amount) }
}

// A rounded sum for a chart's axis, such as "$2.5M".
pub fn short_money(amount: F64) -> Text {
  scales = [(1e12, "T"), (1e9, "B"), (1e6, "M"), (1e3, "K")]
  (size, suffix) = scales.first_where(scale => amount >= scale.0) else (1.0, "")
  "${(amount / size).to_fixed(2).without_trailing_zeros()}{suffix}"
}

// A rate is never rounded, so it has more than the chosen places if it needs them.
pub fn rate(mills: Rate, precision: Precision) -> Text {
  one = 1_000_000 * precision.unit.mills
  digits = "{one}".size - 1
  var fraction = (mills.units % one).zero_pad(digits)
  while fraction.size > precision.places and fraction.ends_with("0") {
    fraction.truncate(fraction.size - 1)
  }

  if fraction.is_empty() { "{mills.units / one}" } else { "{mills.units / one}.{fraction}" }
}

pub fn percent(value: Percent) -> Text { "{value.text().without_trailing_zeros()}%" }

// How much `after` differs from `before`, as a percentage. It has as many places as a cap can, so
// that rounding never makes a bill look as if it broke one.
pub fn growth(before: Usd, after: Usd) -> Text {
  if after == before { return "0.00%" }
  if before == 0 { return "new" }
  size = F64((after - before).abs()) * 100.0 / F64(before)
  "{if after > before { "+" } else { "−" }}{size.to_fixed(2).with_commas()}%"
}

pub fn share(part: Usd, whole: Usd) -> Text {
  if whole == 0 { "0.0%" } else { "{(F64(part) * 100.0 / F64(whole)).to_fixed(1)}%" }
}
