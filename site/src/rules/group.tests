// At 10 mills last year, this paid $1,800, so its cap allows $1,890.
const home = Property {
  before: Assessment { value: 200_000, exemption: 20_000 },
  now: Assessment { value: 300_000, exemption: 30_000 },
  cap: 5,
}

test "a bill follows the rate until it meets its cap" {
  expect home.last_bill(10) == 1800
  expect home.bill(10, 6) == 1620
  expect home.bill(10, 7) == 1890
  expect home.bill(10, 9) == 1890
  expect Property { ..home, cap: none }.bill(10, 9) == 2430
}

test "an exemption that's larger than the value leaves nothing to tax" {
  expect Property { ..home, now: Assessment { value: 10_000, exemption: 30_000 } }.bill(10, 9) == 0
}

test "a cap starts from what was really billed, if that's given" {
  expect Property { ..home, billed: 1000 }.bill(10, 9) == 1050
}

test "a property that paid nothing has no cap, and one that paid a cent has" {
  expect Property { ..home, before: Assessment {} }.bill(10, 9) == 2430
  expect Property { ..home, billed: 0 }.bill(10, 9) == 2430
  expect home.bill(0, 9) == 2430
  expect Property { ..home, billed: 0.01 }.bill(10, 9) == 0.01
  expect Property { ..home, before: Assessment {}, billed: 1000 }.bill(10, 9) == 1050
}

test "a group's total is made of bills that were rounded one by one" {
  shed = Property { now: Assessment { value: 1000 } }
  expect Group { id: 0, name: "Sheds", count: 1000, typical: shed }.total(10, 1.005) == 1010
}
