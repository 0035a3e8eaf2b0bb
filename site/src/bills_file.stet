// Writes every bill to a CSV file, for a spreadsheet.
import csv
import ./rules/register { charges }
import ./rules/report { Report }

pub fn write(report: Report) -> Text {
  var out = csv.Writer.for_people(',')
  out.write_row(["Parcel", "Group", "Last bill", "Bill", "Held back by cap"])
  for it in charges(report.budget.base, report.answer.rate) {
    out.write_row([
      it.parcel?.number else "",
      it.name,
      it.last.text(),
      it.due.text(),
      it.held.text(),
    ])
  }

  // Without this mark, Excel would misread any letter that isn't ASCII.
  "\u{feff}{out.take_text()}"
}
