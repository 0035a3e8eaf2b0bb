import ../fixtures { minimum_of, no_minimum }

// At 10 mills last year, this paid $1,800, so its cap allows $1,890.
const home = Property {
  before: Assessment { value: 200_000, exemption: 20_000 },
  now: Assessment { value: 300_000, exemption: 30_000 },
  cap: 5,
}

test "a bill follows the rate until it meets its cap" {
  expect home.last_bill(no_minimum) == 1800
  expect home.bill(no_minimum, 6) == 1620
  expect home.bill(no_minimum, 7) == 1890
  expect home.bill(no_minimum, 9) == 1890
  expect Property { ..home, cap: none }.bill(no_minimum, 9) == 2430
}

test "an exemption that's larger than the value leaves nothing to tax" {
  expect Property { ..home, now: Assessment { value: 10_000, exemption: 30_000 } }.bill(
    no_minimum,
    9,
  ) == 0
}

test "a cap starts from what was really billed, if that's given" {
  expect Property { ..home, billed: 1000 }.bill(no_minimum, 9) == 1050
}

test "a property that paid nothing has no cap, and one that paid a cent has" {
  expect Property { ..home, before: Assessment {} }.bill(no_minimum, 9) == 2430
  expect Property { ..home, billed: 0 }.bill(no_minimum, 9) == 2430
  expect home.bill(Terms { last_rate: 0 }, 9) == 2430
  expect Property { ..home, billed: 0.01 }.bill(no_minimum, 9) == 0.01
  expect Property { ..home, before: Assessment {}, billed: 1000 }.bill(no_minimum, 9) == 1050
}

// This paid $10 last year, and its tax at 9 mills is $13.50.
const lot = Property { before: Assessment { value: 1000 }, now: Assessment { value: 1500 } }

test "a tax that's under the minimum is brought up to it, but not past the taxable value" {
  expect lot.bill(minimum_of(13.49), 9) == 13.50 and lot.bill(minimum_of(13.51), 9) == 13.51
  expect lot.bill(minimum_of(50), 9) == 50

  (exemption, bill): (Amount, Amount) = each((1450, 50), (1470, 30), (1500, 0), (2000, 0))
  expect Property { ..lot, now: Assessment { value: 1500, exemption } }.bill(minimum_of(50), 9)
    == bill
}

test "the minimum takes a bill only as far as its cap, unless it paid nothing last year" {
  capped = Property { ..lot, cap: 100 }
  expect capped.bill(minimum_of(50), 9) == 20 and capped.is_at_cap(minimum_of(20), 0)
  expect capped.bill(minimum_of(19.99), 9) == 19.99
  expect not capped.is_at_cap(minimum_of(19.99), 9)
  expect Property { ..capped, billed: 0 }.bill(minimum_of(50), 9) == 50
}
