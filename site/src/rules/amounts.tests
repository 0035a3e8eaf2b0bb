test "tax is rounded to the nearest cent, and half a cent goes up" {
  expect tax(200_000, 12.5) == 2500
  expect tax(1000, 1.004999) == 1.00
  expect tax(1000, 1.005) == 1.01
  expect tax(max_amount, max_rate) == max_amount
}

test "a cap's limit is rounded down" {
  expect raised_by(1000, 2.5) == 1025
  expect raised_by(0.99, 1) == 0.99
  expect raised_by(0, 1000) == 0
}

test "collection is rounded down, and the levy that it needs is rounded up" {
  expect collected(100.01, 99.99) == 99.99
  expect levy_needed(100, 97) == 103.10
  expect levy_needed(97, 97) == 100
}

test "the levy needed is enough, and a cent less isn't" (revenue: Amount, collection: Collection) {
  levy = levy_needed(revenue, collection)
  expect collected(levy, collection) >= revenue
  expect levy == 0 or collected(levy - 0.01, collection) < revenue
}
