// Why a file wasn't loaded as a roll, in the page's words.
import ./rules/group { max_groups }
import ./rules/roll { Misfit }

const rows_given = 10

// A fault of the whole row has no column.
pub data Fault { column: Text?, message: Text }

// `row` is the number that a spreadsheet shows beside it.
pub data BadRow { key row: Int, faults: List<Fault> }

// If the fault is in the file's rows, `bad_rows` has the first few.
pub data Refusal { reason: Text, bad_rows: List<BadRow> = [] }

pub fn refuse(reason: Str) -> never { fail Refusal { reason } }

pub fn Refusal.of_rows(take bad_rows: List<BadRow>) -> Refusal {
  count = bad_rows.size.with_noun("bad row", "bad rows")
  only = if bad_rows.size > rows_given { " These are the first {rows_given}." } else { "" }
  bad_rows.truncate(rows_given)
  Refusal { reason: "It has {count}.{only}", bad_rows }
}

pub fn Refusal.of_misfit(misfit: Misfit) -> Refusal {
  reason: Text = match misfit {
    :too_many_groups(count) =>
      "It has {count.with_commas()} groups, and there can be up to {max_groups}."
    :too_large(name) => "Its group {quoted(name)} totals over $5 trillion."
  }

  Refusal { reason }
}

pub fn Fault.of_cell(column: Str, cell: Str, problem: Str) -> Fault {
  found = if cell.is_empty() { "It’s blank." } else { "It has {quoted(cell)}." }
  Fault { column, message: "{found} {problem}" }
}

// `separator` is the name of what parts the cells.
pub fn Fault.of_count(cells: Int, headings: Int, separator: Str) -> Fault {
  count = cells.with_noun("cell", "cells")
  hint: Text = if cells > headings {
    "A cell with a {separator} in it needs quotation marks."
  } else {
    "Blank cells and headings count too."
  }

  Fault { column: none, message: "It has {count} and should have {headings}. {hint}" }
}

fn quoted(cell: Str) -> Text {
  shown = cell.first_bytes(60)
  "“{shown}{if shown.size < cell.size { "…" } else { "" }}”"
}
