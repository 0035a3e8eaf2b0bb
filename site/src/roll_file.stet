// Reads the assessor's roll from a CSV file, as a spreadsheet saves it.
import csv { Separator }
import unicode
import ./figure { Figure }
import ./rules/group { Groups, max_groups }
import ./rules/parcel { Parcel, max_parcels }
import ./rules/property { Figures }
import ./rules/roll { Listing, Misfit, groups_of }
import ./typed

// An amount is read as it is in the groups' table.
pub table Heading | label: Str      | is_required: Bool | figure: Figure? {
  parcel          | "Parcel"        | true              | none
  group           | "Group"         | true              | none
  old_value       | "Old value"     | true              | :old_value
  new_value       | "New value"     | true              | :new_value
  old_exemption   | "Old exemption" | false             | :old_exemption
  new_exemption   | "New exemption" | false             | :new_exemption
  last_bill       | "Last bill"     | false             | :last_bill
}

fn Heading.is_named_by(self, cell: Str) -> Bool { @label.equals_no_case_ascii(cell) }

const rows_given = 10

// A fault of the whole row has no column.
pub data Fault { column: Text?, message: Text }

// `row` is the number that a spreadsheet shows beside it.
pub data BadRow { key row: Int, faults: List<Fault> }

// Why a file won't do. If that's its rows, `bad_rows` has the first few.
pub data Refusal { reason: Text, bad_rows: List<BadRow> = [] }

fn refuse(reason: Str) -> never { fail Refusal { reason } }

// A file's groups, with no caps, and the headings of the columns that weren't read.
pub data Contents { groups: Groups, ignored: List<Text> }

pub fn read(bytes: [u8]) -> Contents fails Refusal {
  text = text_of(bytes)
  separator = separator_of(text)
  rows = rows_of(csv.repair(text, separator), separator)
  headings = headings_of(rows.first() else refuse("It’s empty."))
  header = header_of(headings)
  if rows.size == 1 { refuse("It has no parcels under its first row.") }

  var listings = List<Listing>(), bad_rows = List<BadRow>(), first_rows = Map<Text, Int>()
  for row in rows[1..] {
    var faults = List<Fault>()
    if row.cells.size == header.width {
      listings.push(listing_of(row, header, edit first_rows, edit faults))
    } else {
      faults.push(miscount(row, header, separator))
    }

    if not faults.is_empty() { bad_rows.push(BadRow { row: row.number, faults }) }
  }

  if not bad_rows.is_empty() {
    count = bad_rows.size.with_noun("bad row", "bad rows")
    only = if bad_rows.size > rows_given { " These are the first {rows_given}." } else { "" }
    bad_rows.truncate(rows_given)
    fail Refusal { reason: "It has {count}.{only}", bad_rows }
  }

  groups = groups_of(listings) catch misfit {
    match misfit {
      :too_many_groups(count) =>
        refuse("It has {count.with_commas()} groups, and there can be up to {max_groups}.")
      :too_large(name) => refuse("Its group {quoted(name)} totals over $5 trillion.")
    }
  }

  Contents { groups, ignored: ignored_of(headings) }
}

// What the bytes from 0x80 to 0x9F are in Windows-1252. The rest are as in Unicode.
const windows_letters = "€\u{81}‚ƒ„…†‡ˆ‰Š‹Œ\u{8d}Ž\u{8f}\u{90}‘’“”•–—˜™š›œ\u{9d}žŸ".chars.list()

// Excel saves a CSV file in Windows-1252 unless it's asked for UTF-8.
fn text_of(bytes: [u8]) -> Text {
  if bytes.has(0) {
    refuse("It isn’t CSV text. Save the roll from its spreadsheet as CSV.")
  }

  unmarked = bytes.strip_prefix("\u{feff}") else bytes
  if unmarked.utf8() is some(text) { return text }

  var text = ""
  for byte in unmarked {
    text.push_char(if byte is 0x80..=0x9f { windows_letters[byte - 0x80] } else { Char(byte) })
  }

  text
}

// Whichever parts the first row into the most required headings. Bad rows can mislead a guess from
// the rest of the file, so that only settles a tie.
fn separator_of(text: Str) -> Separator {
  separators: List<Separator> = [csv.guess_separator(text), ',', ';', '\t', '|']

  // For the headings, this does as well as repairing the whole file for each separator.
  lines = text.replace("\r", "\n")
  separators.max_by(it => count_required(lines, it)) else never
}

fn count_required(text: Str, separator: Separator) -> Int {
  // The wrong separator can put a quotation mark out of place.
  rows = rows_of(text, separator, is_first_only: true) catch _ { return 0 }
  headings = headings_of(rows.first() else return 0)
  Heading.all.count(it => it.is_required and headings.any(cell => it.is_named_by(cell)))
}

data Row { number: Int, cells: List<Text> }

// The rows that aren't empty, with their cells trimmed.
fn rows_of(text: Str, separator: Separator, is_first_only: Bool = false) -> List<Row> {
  var reader = csv.reader_with_blank_lines(text, separator), rows = List<Row>(), number = 0
  loop {
    number += 1
    has_row = reader.next() catch error {
      what = if error.kind == :bare_cr { "line break" } else { "quotation mark" }
      refuse("Row {number} has a {what} out of place, so it can’t be read as CSV.")
    }

    if not has_row { return rows }
    cells = reader.row.map(cell => Text(unicode.trim(cell)))
    if cells.all(cell => cell.is_empty()) { continue }
    if rows.size > max_parcels {
      refuse("It has more than {max_parcels.with_commas()} parcels.")
    }

    rows.push(Row { number, cells })
    if is_first_only { return rows }
  }
}

// A spreadsheet may wrap a heading, so any run of space between its words counts as one.
fn headings_of(row: Row) -> List<Text> { row.cells.map(cell => unicode.words(cell).join(" ")) }

// `places` has each heading's place in a row, in the order of `Heading.all`.
data Header { places: List<Int?>, width: Int }

fn header_of(headings: [Text]) -> Header {
  var places = List<Int?>(), reasons = List<Text>()
  for heading in Heading.all {
    count = headings.count(it => heading.is_named_by(it))
    if count > 1 {
      reasons.push("It has {count} columns named {heading.label}.")
    }

    if count == 0 and heading.is_required { reasons.push("It has no {heading.label} column.") }
    places.push(headings.find_where(it => heading.is_named_by(it)))
  }

  if not reasons.is_empty() { refuse(reasons.join(" ")) }
  Header { places, width: headings.size }
}

// Each is given once, as the file spells it.
fn ignored_of(headings: [Text]) -> List<Text> {
  unknown = headings.filter(cell => {
    not cell.is_empty() and not Heading.all.any(it => it.is_named_by(cell))
  })

  Set.of(unknown).keys()
}

// Nobody can tell which cell has moved, so this is all that's said of such a row.
fn miscount(row: Row, header: Header, separator: Separator) -> Fault {
  count = row.cells.size.with_noun("cell", "cells")
  hint: Text = if row.cells.size > header.width {
    "A cell with a {name_of(separator)} in it needs quotation marks."
  } else {
    "Blank cells and headings count too."
  }

  Fault { column: none, message: "It has {count} and should have {header.width}. {hint}" }
}

table name_of(separator: Separator) -> Str {
  ','  => "comma"
  ';'  => "semicolon"
  '\t' => "tab"
  else => "bar"
}

// It's blank if the file has no such column.
fn Row.cell(self, header: Header, heading: Heading) -> Str {
  @cells[header.places[Int(heading)] else return ""]
}

// The listing only counts if no fault is added. `first_rows` has each parcel number's first row.
fn listing_of(
  row: Row,
  header: Header,
  edit first_rows: Map<Text, Int>,
  edit faults: List<Fault>,
) -> Listing {
  // Otherwise a figure could be billed under the wrong heading.
  proved require row.cells.size == header.width

  var figures = Figures {}
  for heading in Heading.all {
    cell = row.cell(header, heading)
    read_cell(heading, cell, row.number, edit figures, edit first_rows) catch problem {
      found = if cell.is_empty() { "It’s blank." } else { "It has {quoted(cell)}." }
      faults.push(Fault { column: heading.label, message: "{found} {problem.message}" })
    }
  }

  parcel = Parcel { number: row.cell(header, :parcel), row: row.number, figures }
  Listing { group: row.cell(header, :group), parcel }
}

fn read_cell(
  heading: Heading,
  cell: Str,
  row: Int,
  edit figures: Figures,
  edit first_rows: Map<Text, Int>,
) {
  if heading.figure is some(figure) { return figure.enter(edit figures, cell) }
  if cell.is_empty() { typed.refuse("Every row needs one.") }
  if heading == :parcel {
    first = first_rows.get_or_insert(cell, row)
    if first != row { typed.refuse("That parcel is already in row {first}.") }
  }
}

fn quoted(cell: Str) -> Text {
  shown = cell.first_bytes(60)
  "“{shown}{if shown.size < cell.size { "…" } else { "" }}”"
}
