test "sums of money are written with their sign, their commas and their cents" {
  expect money(1_234_567.5) == "$1,234,567.50" and money(-0.05) == "−$0.05"
  expect dollars(1200) == "$1,200" and dollars(1200.1) == "$1,200.10"
  expect signed_money(3) == "+$3.00" and signed_money(0) == "$0.00"
  expect short_money(2_500_000.0) == "$2.5M" and short_money(100.0) == "$100"
  expect [1e3, 1e9, 1e12].map(short_money) == ["$1K", "$1B", "$1T"]
}

test "a rate is quoted in the chosen unit, and keeps any further digits" {
  expect rate(12.5, Precision { places: 3 }) == "12.500"
  expect rate(10, Precision { places: 0 }) == "10"
  expect rate(12.0625, Precision { places: 2 }) == "12.0625"
  expect rate(0.5, Precision { unit: :per_hundred, places: 4 }) == "0.0500"
  expect rate(0.000001, Precision { unit: :per_hundred }) == "0.0000001"
}

test "growth and shares are written as percentages, even those of nothing" {
  expect growth(1000, 1022.5) == "+2.25%" and growth(200, 150) == "−25.00%"
  expect growth(0, 5) == "new" and growth(0, 0) == "0.00%"
  expect share(1, 3) == "33.3%" and share(0, 0) == "0.0%"
  expect percent(100) == "100%" and percent(97.5) == "97.5%"
}
