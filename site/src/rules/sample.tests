import ../fixtures { no_minimum }
import ./group { loaded_homes }

test "the sample is the middle parcel of those billed last year, or the earlier of two" {
  expect Sample.of(loaded_homes([(100, 30), (100, 10), (100, 20)]), no_minimum).number == "2"
  expect Sample.of(loaded_homes([(100, 40), (100, 30), (100, 20), (100, 10)]), no_minimum).number
    == "2"
  expect Sample.of(loaded_homes([(100, 20), (100, 20), (100, 20), (100, 20)]), no_minimum).number
    == "1"

  mostly_new = loaded_homes([(0, 10), (0, 20), (100, 30)])
  expect Sample.of(mostly_new, no_minimum).number == "2"
  expect Sample.of(mostly_new, Terms { last_rate: 0 }).number == "1"
}
