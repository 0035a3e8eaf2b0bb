// The first row of a roll's file, which says what each column holds.
import unicode
import ./figure { Figure }
import ./refusal { refuse }
import ./sheet { Row }

pub table Heading | label: Str      | is_required: Bool | figure: Figure? {
  parcel          | "Parcel"        | true              | none
  group           | "Group"         | true              | none
  old_value       | "Old value"     | true              | :old_value
  new_value       | "New value"     | true              | :new_value
  old_exemption   | "Old exemption" | false             | :old_exemption
  new_exemption   | "New exemption" | false             | :new_exemption
  last_bill       | "Last bill"     | false             | :last_bill
}

fn Heading.is_named_by(self, cell: Str) -> Bool { @label.equals_no_case_ascii(cell) }

// A spreadsheet may wrap a heading, so any run of space between its words counts as one.
fn headings_of(row: Row) -> List<Text> { row.cells.map(cell => unicode.words(cell).join(" ")) }

pub fn count_required(row: Row) -> Int {
  headings = headings_of(row)
  Heading.all.count(it => it.is_required and headings.any(cell => it.is_named_by(cell)))
}

// `places` has each heading's place in a row, in the order of `Heading.all`. `ignored` has the
// other headings that aren't blank, once each, as the file spells them.
pub data Header { places: List<Int?>, width: Int, ignored: List<Text> }

pub fn Header.of(row: Row) -> Header {
  headings = headings_of(row)
  var places = List<Int?>(), reasons = List<Text>()
  for heading in Heading.all {
    count = headings.count(it => heading.is_named_by(it))
    if count > 1 {
      reasons.push("It has {count} columns named {heading.label}.")
    }

    if count == 0 and heading.is_required { reasons.push("It has no {heading.label} column.") }
    places.push(headings.find_where(it => heading.is_named_by(it)))
  }

  if not reasons.is_empty() { refuse(reasons.join(" ")) }

  unknown = headings.filter(cell => {
    not cell.is_empty() and not Heading.all.any(it => it.is_named_by(cell))
  })

  Header { places, width: headings.size, ignored: Set.of(unknown).keys() }
}

// It's blank if the file has no such column.
pub fn Header.cell(self, row: Row, heading: Heading) -> Str {
  row.cells[@places[Int(heading)] else return ""]
}
