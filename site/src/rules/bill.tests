import ../fixtures { town }

test "a home's bill is taken from last year's to this year's, a reason at a time" {
  home = town().roll.groups[0].typical
  expected = Bill {
    last: 1800,
    catch_up: 0,
    revaluation: 1000,
    exemption: -100,
    rate: -270,
    cap: -540,
    due: 1890,
  }

  expect Bill.of(home, 10, 9) == expected
  expect Bill.of(Property { ..home, billed: 1000 }, 10, 9)
    == Bill { ..expected, last: 1000, catch_up: 800, cap: -1380, due: 1050 }
}
