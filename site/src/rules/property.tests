// At 10 mills last year, this paid $1,800, so its cap allows $1,890.
const home = Property {
  before: Assessment { value: 200_000, exemption: 20_000 },
  now: Assessment { value: 300_000, exemption: 30_000 },
  cap: 5,
}

test "a bill follows the rate until it meets its cap" {
  expect home.last_bill(10) == 1800
  expect home.bill(10, 6, 0) == 1620
  expect home.bill(10, 7, 0) == 1890
  expect home.bill(10, 9, 0) == 1890
  expect Property { ..home, cap: none }.bill(10, 9, 0) == 2430
}

test "an exemption that's larger than the value leaves nothing to tax" {
  expect Property { ..home, now: Assessment { value: 10_000, exemption: 30_000 } }.bill(10, 9, 0)
    == 0
}

test "a cap starts from what was really billed, if that's given" {
  expect Property { ..home, billed: 1000 }.bill(10, 9, 0) == 1050
}

test "a property that paid nothing has no cap, and one that paid a cent has" {
  expect Property { ..home, before: Assessment {} }.bill(10, 9, 0) == 2430
  expect Property { ..home, billed: 0 }.bill(10, 9, 0) == 2430
  expect home.bill(0, 9, 0) == 2430
  expect Property { ..home, billed: 0.01 }.bill(10, 9, 0) == 0.01
  expect Property { ..home, before: Assessment {}, billed: 1000 }.bill(10, 9, 0) == 1050
}

// This paid $10 last year, and its tax at 9 mills is $13.50.
const lot = Property { before: Assessment { value: 1000 }, now: Assessment { value: 1500 } }

test "a tax that's under the minimum is brought up to it, but not past the taxable value" {
  expect lot.bill(10, 9, 13.49) == 13.50 and lot.bill(10, 9, 13.51) == 13.51
  expect lot.bill(10, 9, 50) == 50

  (exemption, bill): (Amount, Amount) = each((1450, 50), (1470, 30), (1500, 0), (2000, 0))
  expect Property { ..lot, now: Assessment { value: 1500, exemption } }.bill(10, 9, 50) == bill
}

test "the minimum takes a bill only as far as its cap, unless it paid nothing last year" {
  capped = Property { ..lot, cap: 100 }
  expect capped.bill(10, 9, 50) == 20 and capped.is_at_cap(10, 0, 20)
  expect capped.bill(10, 9, 19.99) == 19.99 and not capped.is_at_cap(10, 9, 19.99)
  expect Property { ..capped, billed: 0 }.bill(10, 9, 50) == 50
}
