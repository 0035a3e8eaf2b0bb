// The roll with lots, written oddly or wrongly. Its right rate is 12.072.
import test_tabs { BrowserTab, css, role }
import ../fixtures { roll_with_lots }
import ./readings { rate }
import ./steps { choose_file, open_alder_falls, open_roll }

with test_tabs

const needing = "12,000"

fn expect_lots(tab: BrowserTab) {
  expect tab.texts(css(".loader .loaded"))
    == ["Loaded 7 parcels from roll.csv. Ignored 1 column: “Owner”."]
  expect rate(tab) == "12.072"
}

fn expect_refused(file: Str, reason: Str, rows: List<Text> = []) {
  tab = open_alder_falls(needing)
  before = tab.stored(:local, "budget")
  choose_file(tab, file)
  expect tab.texts(css("#refused p"))
    == ["roll.csv wasn’t loaded, and nothing has changed. {reason}"]
  expect tab.texts(css("#refused li")) == rows
  expect tab.count(css(".lane")) == 8 and tab.stored(:local, "budget") == before
  expect not tab.is_visible(role(:dialog))
}

fn long_row(row: Int, separator: Str = "comma") -> Text {
  "Row {row}: It has 8 cells and should have 7. A cell with a {separator} in it needs quotation marks."
}

fn short_row(row: Int, cells: Int, headings: Int = 7) -> Text {
  "Row {row}: It has {cells} cells and should have {headings}. Blank cells and headings count too."
}

test "a row with a comma too many is refused, though its last cell is blank" {
  (right, wrong, row) = each(("4000,4000", "4,000,4000", 5), ("790000", "790,000", 3))
  expect_refused(roll_with_lots.replace(right, wrong), "It has 1 bad row.", rows: [long_row(row)])
}

test "a comma in quotation marks is part of its amount" {
  tab = open_roll(roll_with_lots.replace("4000,4000", "\"4,000\",4000"), needing: needing)
  expect_lots(tab)
  tab.type("Find a parcel", "L-2")
  expect tab.texts(css("#finder .total .amount"))[1] == "$48.29"
}

test "a row with a comma too few is refused" {
  file = roll_with_lots.replace("200000,", "")
  expect_refused(file, "It has 1 bad row.", rows: [short_row(2, 6)])
}

test "a row can't leave off its blank last cells" {
  rows = List.filled_by(5, i => short_row(i + 3, 5))
  expect_refused(roll_with_lots.replace(",,\n", "\n"), "It has 5 bad rows.", rows: rows)
}

test "a blank heading needs its cell in every row that isn't empty" {
  expect_lots(open_roll("{roll_with_lots.replace("\n", ",\n")},\n,,\n\n", needing: needing))
}

test "a comma at the end of the first row alone makes every other row bad" {
  file = roll_with_lots.replace("New exemption", "New exemption,")
  rows = List.filled_by(7, i => short_row(i + 2, 7, headings: 8))
  expect_refused(file, "It has 7 bad rows.", rows: rows)
}

test "a heading is read however its words are spaced or wrapped" {
  (heading, written) = each(
    ("New exemption", "\"New\nexemption\""),
    ("New exemption", "New  exemption"),
    ("New exemption", "New\u{a0}exemption"),
    ("New value", "\"New\nvalue\""),
  )
  expect_lots(open_roll(roll_with_lots.replace(heading, written), needing: needing))
}

test "a heading that comes twice is refused, however it's spaced" {
  file = roll_with_lots.replace("Old exemption", "New  exemption")
  expect_refused(file, "It has 2 columns named New exemption.")
}

test "a heading that's a letter off is ignored, and named" {
  tab = open_roll(roll_with_lots.replace("New exemption", "New exemptions"), needing: needing)
  expect tab.texts(css("#ignored")) == ["Ignored 2 columns: “Owner”, “New exemptions”."]
  expect rate(tab) == "7.088"
}

// Each owner has a comma, as in "Lee, J".
fn parted_by(separator: Str) -> Text {
  var file = roll_with_lots.replace(",", separator)
  for owner in ["Lee", "Ray", "Cho", "Day", "Parish"] { file = file.replace(owner, "{owner}, J") }
  file
}

test "semicolons or tabs may part a roll whose owners have commas" {
  expect_lots(open_roll(parted_by(each(";", "\t")), needing: needing))
}

test "a file of semicolons or tabs has its bad rows named, and no column said to be missing" {
  (separator, name) = each((";", "semicolon"), ("\t", "tab"))
  file = parted_by(separator).replace("Cho, J", "Cho, J{separator} Kim")
  expect_refused(file, "It has 2 bad rows.", rows: [4, 5].map(it => long_row(it, separator: name)))
}
