// Reads the assessor's roll from a CSV file.
import ./header { Header, Heading, count_required }
import ./refusal { BadRow, Fault, Refusal, refuse }
import ./rules/group { Groups }
import ./rules/parcel { Parcel }
import ./rules/property { Figures }
import ./rules/roll { Listing, groups_of }
import ./sheet { Row, Sheet }
import ./typed

// A file's groups, with no caps, and the headings of the columns that weren't read.
pub data Contents { groups: Groups, ignored: List<Text> }

pub fn read(bytes: [u8]) -> Contents fails Refusal {
  sheet = Sheet.read(bytes, count_required)
  header = Header.of(sheet.first)
  if sheet.rest.is_empty() { refuse("It has no parcels under its first row.") }

  listings = listings_of(sheet, header)
  groups = groups_of(listings) catch misfit { fail Refusal.of_misfit(misfit) }
  Contents { groups, ignored: header.ignored }
}

// Every row is read before any is refused, so that the bad ones can be counted.
fn listings_of(sheet: Sheet, header: Header) -> List<Listing> {
  var listings = List<Listing>(), bad_rows = List<BadRow>(), first_rows = Map<Text, Int>()
  for row in sheet.rest {
    reading: Reading = if row.cells.size == header.width {
      read_row(row, header, edit first_rows)
    } else {
      // Nobody can tell which cell has moved, so this is all that's said of such a row.
      :bad([Fault.of_count(row.cells.size, header.width, sheet.separator.name)])
    }

    match take reading {
      :good(listing) => listings.push(listing)
      :bad(faults) => bad_rows.push(BadRow { row: row.number, faults })
    }
  }

  if not bad_rows.is_empty() { fail Refusal.of_rows(bad_rows) }
  listings
}

type Reading = good(Listing) | bad(List<Fault>)

// `first_rows` has the first row of each parcel number so far.
fn read_row(row: Row, header: Header, edit first_rows: Map<Text, Int>) -> Reading {
  // Otherwise a figure could be billed under the wrong heading.
  proved require row.cells.size == header.width

  var figures = Figures {}, faults = List<Fault>()
  for heading in Heading.all {
    cell = header.cell(row, heading)
    read_cell(heading, cell, row.number, edit figures, edit first_rows) catch problem {
      faults.push(Fault.of_cell(heading.label, cell, problem.message))
    }
  }

  if not faults.is_empty() { return :bad(faults) }
  parcel = Parcel(header.cell(row, :parcel), row.number, figures)
  :good(Listing { group: header.cell(row, :group), parcel })
}

fn read_cell(
  heading: Heading,
  cell: Str,
  row: Int,
  edit figures: Figures,
  edit first_rows: Map<Text, Int>,
) {
  if heading.figure is some(figure) { return figure.enter(edit figures, cell) }
  if cell.is_empty() { typed.refuse("Every row needs one.") }
  if heading == :parcel {
    first = first_rows.get_or_insert(cell, row)
    if first != row { typed.refuse("That parcel is already in row {first}.") }
  }
}
