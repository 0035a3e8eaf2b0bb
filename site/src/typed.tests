test "amounts are read as people write them" {
  expect amount(each("1250000", "$1,250,000.00", "1.25m", "1250 K", "$ 1,250k")) == 1_250_000
}

test "an amount that's unclear or out of range is refused" {
  expect amount(
    each("", "lots", "-1", "1.005", "2,5", "0,250", ",250", "1.250,00", "6000b")
  ) fails Problem { .. }
}

test "a decimal comma isn't taken for a thousands comma, even before an exponent" {
  expect amount(each("2,5e6", "2,50m", "1,250.000,0", "1250,000")) fails Problem { .. }
  expect cap("2,5e0") fails Problem { .. }
}

test "a point between thousands isn't taken for a decimal point" {
  expect amount(each("250.000", "$1.250")) fails Problem { .. }
  expect amount("1.250m") == 1_250_000 and amount("1.25e3") == 1250 and amount("250.00") == 250
}

test "however its digits are grouped, a sum is read as it was meant or refused" (size: u16) {
  meant = Usd.units(Int(size) * each(1, 100, 1000, 100_000))
  (thousands, point) = each((",", "."), (".", ","), (" ", ","), (" ", "."), ("'", "."), ("", ","))
  (whole, cents) = show.dollars(meant).cut('.')
  written = whole.replace(",", thousands) + (cents.map(it => "{point}{it}") else "")

  read = amount(written) catch _ {
    expect thousands != ","
    return
  }

  expect read == meant
}

test "percentages and counts keep to their ranges" {
  expect cap("2.5 %") == 2.5 and cap("0") == 0 and collection("100%") == 100
  expect count("2,400") == 2400
  expect collection(each("0", "100.01", "97,5")) fails Problem { .. }
  expect cap(each("-1", "1.125")) fails Problem { .. }
  expect count(each("0", "1.5", "")) fails Problem { .. }
}

test "a rate is read in the chosen unit" {
  expect rate("1.25", :per_hundred) == 12.5 and rate("1.25", :per_thousand) == 1.25
  expect rate("101", :per_hundred) fails Problem { .. }
  expect rate(each("1.0000001", "-1", "14,250"), :per_thousand) fails Problem { .. }
}

test "what the page shows reads back the same" (sum: Amount, mills: Rate, precision: Precision) {
  expect amount(show.dollars(sum)) == sum
  expect rate(show.rate(mills, precision), precision.unit) == mills
}
