import ../fixtures { minimum_of, no_minimum, town }

test "a home's bill is taken from last year's to this year's, a reason at a time" {
  home = town().base.groups[0].typical() else never
  expected = Bill {
    last: 1800,
    catch_up: 0,
    revaluation: 1000,
    exemption: -100,
    rate: -270,
    minimum: 0,
    cap: -540,
    due: 1890,
  }

  expect Bill.of(home, no_minimum, 9) == expected
  expect Bill.of(Property { ..home, billed: 1000 }, no_minimum, 9)
    == Bill { ..expected, last: 1000, catch_up: 800, cap: -1380, due: 1050 }
}

test "the minimum comes after the rate, and a cap takes off what it must of both" {
  // The shops paid $5,000, their tax at 9 mills is $5,400, and their cap allows $6,000.
  shop = town().base.groups[1].typical() else never
  plain = Bill.of(shop, no_minimum, 9)
  expect Bill.of(shop, minimum_of(5400), 9) == plain
  expect Bill.of(shop, minimum_of(5500), 9) == Bill { ..plain, minimum: 100, due: 5500 }
  expect Bill.of(shop, minimum_of(7000), 9)
    == Bill { ..plain, minimum: 1600, cap: -1000, due: 6000 }
}
