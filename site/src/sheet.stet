// Reads a CSV file into rows of cells, however a spreadsheet saved it.
import csv
import unicode
import ./refusal { refuse }
import ./rules/parcel { max_parcels }

// A refusal calls each of these by its name here.
pub table Separator | mark: csv.Separator {
  comma             | ','
  semicolon         | ';'
  tab               | '\t'
  bar               | '|'
}

// A row that isn't empty, with its cells trimmed. `number` is what a spreadsheet shows beside it.
pub data Row { number: Int, cells: List<Text> }

pub data Sheet { separator: Separator, first: Row, rest: List<Row> }

// `score` says how well a first row would do for the headings.
pub fn Sheet.read(bytes: [u8], score: fn(Row) -> Int) -> Sheet {
  text = text_of(bytes)
  separator = separator_of(text, score)
  repaired = csv.repair(text, separator.mark)
  var rows = Rows(repaired, separator), rest = List<Row>()
  first = rows.next() else refuse("It’s empty.")
  while rows.next() is some(row) {
    if rest.size == max_parcels {
      refuse("It has more than {max_parcels.with_commas()} parcels.")
    }

    rest.push(row)
  }

  Sheet { separator, first, rest }
}

// What the bytes from 0x80 to 0x9F are in Windows-1252. The rest are as in Unicode.
const windows_letters = "€\u{81}‚ƒ„…†‡ˆ‰Š‹Œ\u{8d}Ž\u{8f}\u{90}‘’“”•–—˜™š›œ\u{9d}žŸ".chars.list()

// Excel saves a CSV file in Windows-1252 unless it's asked for UTF-8.
fn text_of(bytes: [u8]) -> Text {
  if bytes.has(0) {
    refuse("It isn’t CSV text. Save the roll from its spreadsheet as CSV.")
  }

  unmarked = bytes.strip_prefix("\u{feff}") else bytes
  if unmarked.utf8() is some(text) { return text }

  var text = ""
  for byte in unmarked {
    text.push_char(if byte is 0x80..=0x9f { windows_letters[byte - 0x80] } else { Char(byte) })
  }

  text
}

// Whichever gives the first row the best score. Bad rows can mislead a guess from the rest of the
// file, so that only settles a tie.
fn separator_of(text: Str, score: fn(Row) -> Int) -> Separator {
  guess = csv.guess_separator(text)

  // For the first row, this does as well as repairing the whole file for each separator.
  lines = text.replace("\r", "\n")
  Separator.all.max_by(separator => {
    points = if first_row(lines, separator) is some(row) { score(row) } else { 0 }
    (points, separator.mark == guess)
  }) else never
}

fn first_row(text: Str, separator: Separator) -> Row? {
  var rows = Rows(text, separator)

  // The wrong separator can put a quotation mark out of place.
  rows.next() catch _ { none }
}

type Rows { reader: csv.Reader, number: Int = 0 }

fn Rows.new(text: Str, separator: Separator) -> Rows {
  Rows { reader: csv.reader_with_blank_lines(text, separator.mark) }
}

fn Rows.next(edit self) -> Row? {
  loop {
    @number += 1
    has_row = @reader.next() catch error {
      what = if error.kind == :bare_cr { "line break" } else { "quotation mark" }
      refuse("Row {@number} has a {what} out of place, so it can’t be read as CSV.")
    }

    if not has_row { return none }
    cells = @reader.row.map(cell => Text(unicode.trim(cell)))
    if cells.any(cell => not cell.is_empty()) { return Row { number: @number, cells } }
  }
}
