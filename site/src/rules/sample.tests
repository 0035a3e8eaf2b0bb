import ./group { loaded_homes }

test "the sample is the middle parcel of those billed last year, or the earlier of two" {
  expect Sample.of(loaded_homes([(100, 30), (100, 10), (100, 20)]), 10).number == "2"
  expect Sample.of(loaded_homes([(100, 40), (100, 30), (100, 20), (100, 10)]), 10).number == "2"
  expect Sample.of(loaded_homes([(100, 20), (100, 20), (100, 20), (100, 20)]), 10).number == "1"

  mostly_new = loaded_homes([(0, 10), (0, 20), (100, 30)])
  expect Sample.of(mostly_new, 10).number == "2" and Sample.of(mostly_new, 0).number == "1"
}
