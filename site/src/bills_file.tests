import ./drawn { drawn_roll }
import ./fixtures { alder_falls_with, required_columns }
import ./model { plain_charge, plain_payers }
import ./rules/amounts { Usd }
import ./rules/budget { Budget }
import ./examples

fn rows_of(budget: Budget) -> List<List<Text>> { csv.rows(write(Report.of(budget)), ',')[1..] }

test "the download has the model's bills, parcels first and in their file's order" (seed: u32) {
  var budget = drawn_roll(seed)
  budget.base.groups = budget.base.groups.reversed()
  rate = budget.solve().rate.units
  var expected = List<List<Text>>()
  for row in List.filled_by(20, i => i + 1) + [0] {
    for group in budget.base.groups {
      for payer in plain_payers(group) {
        if payer.row == row { expected.push(plain_charge(budget, group, payer, rate)) }
      }
    }
  }

  expect rows_of(budget) == expected
}

test "any budget's bills add up to its levy in both years" (budget: Budget) {
  (report, rows) = (Report.of(budget), rows_of(budget))
  expect rows.sum(row => Usd.read(row[2]) else never) == report.last_levy
  expect rows.sum(row => Usd.read(row[3]) else never) == report.levy
}

test "typed groups are downloaded as rows of totals, in their order" {
  budget = examples.budget(:falling_rate)
  rows = rows_of(budget)
  expect rows.map(row => row[1]) == budget.base.groups.map(group => group.name)
  expect rows[0].join(",") == ",Riverside homes,6327000.00,6833160.00,2342592.00"
  expect rows.sum(row => Usd.read(row[3]) else never) == 67_693_988.60
}

test "a parcel's number and its group's name are downloaded as they were loaded" {
  text: Text =
    each("007", "1E5", "12-3", "Seniors’ “homes”", "a, b", "6\" pipe", "two\nlines", "a=b")
  cell = "\"{text.replace("\"", "\"\"")}\""
  expect rows_of(alder_falls_with(1, "{required_columns}\n{cell},{cell},1,1"))[0][..2]
    == [text, text]
}

test "a number or a name that could run as a formula is marked in the download" {
  text: Text = each("=1+1", "+1+1", "-1-1", "@SUM(A1)", "=HYPERLINK(A1)")
  marked: Text = "'{text}"
  expect rows_of(alder_falls_with(1, "{required_columns}\n{text},{text},1,1"))[0][..2]
    == [marked, marked]
}
