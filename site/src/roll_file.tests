import csv { Separator }
import random { Rng }
import ./drawn { drawn_roll }
import ./fixtures { required_columns, roll_of, small_city, small_roll, town }
import ./rules/group { Group }
import ./rules/property { Assessment }

fn groups_in(bytes: [u8]) -> Groups { read(bytes).groups }

fn parcels_of(group: Group) -> List<Parcel> { group.parcels()?.value else [] }

fn numbers(groups: [Group]) -> List<Text> {
  groups.map(group => "{group.name}: {parcels_of(group).map(it => it.number).join(" ")}")
}

// The reason that a file is refused, and then each fault that's given.
fn refusal_of(bytes: [u8]) -> List<Text> {
  _ = read(bytes) catch refusal {
    faults = refusal.bad_rows.flat_map(bad => {
      bad.faults.map(
        fault => "{bad.row}{fault.column.map(it => ", {it}") else ""}: {fault.message}"
      )
    })

    return [refusal.reason] + faults
  }

  []
}

test "a roll's groups come in order of first appearance, each with its own parcels" {
  groups = groups_in(small_roll)
  expect numbers(groups) == ["Riverside homes: 007 7 R-3 R-4", "Shops: S-1", "Farms: F-1"]
  expect parcels_of(groups[0])[2..] == [
    Parcel {
      number: "R-3",
      row: 5,
      before: Assessment {},
      now: Assessment { value: 300_000, exemption: 25_000 },
    },
    Parcel {
      number: "R-4",
      row: 6,
      before: Assessment { value: 240_000, exemption: 25_000 },
      now: Assessment { value: 310_000, exemption: 25_000 },
      billed: 2500,
    },
  ]
}

test "each group takes the cap of the first old one with just its name" {
  expect small_city().base.groups.map(it => it.cap) == [some(8), some(20), none]

  var base = town().base
  for edit group in base.groups {
    group.name = if group.id == 0 { "shops" } else { "Shops" }
  }

  expect base.replaced_by(groups_in(small_roll)).groups[1].cap == 20
}

test "a roll is the same however a spreadsheet saves it" {
  (header, rest) = small_roll.cut('\n')
  rows = rest else never
  file: Text = each(
    "\u{feff}{header.upper_ascii()}\n{rows}\n,,,,,,,\n".replace("\n", "\r\n"),
    "\u{feff}\"Parcel\"{small_roll[6..]}",
    small_roll.replace("\n", "\r"),
    small_roll.replace(",", ";").replace("0;000", "0,000"),
    small_roll.replace(",Shops,", ", Shops\u{a0},").replace(",Group,", ", group ,"),
    "{small_roll.replace("\n", ",\n")},"
      .replace("Address,", "Note,Note")
      .replace("St, rear", "St,\n\"\"rear\"\""),
  )
  expect groups_in(file) == groups_in(small_roll)
}

test "the columns that aren't read are named once each, as spelled, unless they're blank" {
  file =
    " note ,PARCEL,,Group,old value,New value,New exemptions,\"Ward, old\",note, \nx,1,x,A,1,1,,,,"
  expect read(file).ignored == ["note", "New exemptions", "Ward, old"]
  expect read("{Heading.all.map(it => it.label).join(",")}\n1,A,1,1,,,").ignored.is_empty()
}

test "names and numbers are matched exactly, in UTF-8 or in Excel's own encoding" {
  expect numbers(groups_in("{required_columns}\na,Café,1,1\nA,café,1,1\n1,Café,1,1\n1.0,Café,1,1"))
    == ["Café: a 1 1.0", "café: A"]
  file = concat(["{required_columns}\n1,Seniors", [0x92, ' ', 0xe9, 0x80, 0x9f], ",1,1"])
  expect numbers(groups_in(file)) == ["Seniors’ é€Ÿ: 1"]
}

// A drawn roll as a spreadsheet shows it, with its columns in any order. Many cells are blank, and
// so are the headings of some columns that aren't read.
data Draft { rows: List<List<Text>>, groups: List<Group>, separator: Separator = ',' }

fn drawn_draft(edit rng: Rng) -> Draft {
  groups = drawn_roll(u32(rng.below(1_000_000))).base.groups.filter(it => it.is_loaded())
  var listings =
    groups.flat_map(it => parcels_of(it).map(parcel => Listing { group: it.name, parcel }))
  listings.sort_by(it => it.parcel.row)

  var rows: List<List<Text>> = [Heading.all.map(it => Text(it.label)) + ["", "Owner", ""]]
  for listing in listings {
    Parcel { number, before, now, billed, .. } = listing.parcel
    amounts = [before.value, now.value, before.exemption, now.exemption].map(it => it.text())
    rows.push(
      [number, listing.group] + amounts + [billed.map(it => it.text()) else "", "", "Lee", "1"]
    )
  }

  var order = List.filled_by(7 + rng.below(4), i => i)
  rng.shuffle(edit order)
  Draft { rows: rows.map(cells => order.map(i => cells[i])), groups }
}

fn Draft.file(self) -> Text {
  var writer = csv.Writer.for_programs(@separator)
  for cells in @rows { writer.write_row(cells) }
  writer.take_text()
}

// Puts a run of any kinds of space in place of each one in the headings.
fn Draft.respace(edit self, edit rng: Rng) {
  spaces = [" ", "\u{a0}", "\t", "\n", "\r", "\r\n"]
  for edit heading in @rows[0] {
    run = List.filled_by(1 + rng.below(3), _ => spaces[rng.below(spaces.size)])
    heading = heading.replace(" ", run.join(""))
  }
}

fn Draft.is_read_back(self, file: Str) -> Bool {
  groups_in(file).map(it => (it.name, it.members)) == @groups.map(it => (it.name, it.members))
}

// Picks a separator, and fills a new column with it or with the others, which aren't quoted.
fn Draft.mix_separators(edit self, edit rng: Rng) {
  separators: List<Separator> = [',', ';', '\t', '|']
  @separator = separators[rng.below(4)]
  (other, at) = (Char(separators[rng.below(4)]), rng.below(@rows[0].size + 1))
  for i in 0..@rows.size {
    marks = if i == 0 { rng.below(2) * rng.below(12) } else { 1 + rng.below(2) }
    @rows[i].insert(at, "Lee{"{other} J".repeat(marks)}")
  }
}

// Gives a few rows more or fewer cells, anywhere along them. Returns how each is to be refused.
fn Draft.misalign(edit self, edit rng: Rng) -> List<Text> {
  var faults = List<Text>()
  width = @rows[0].size
  for i in 1..@rows.size {
    if rng.below(3) > 0 or faults.size == 10 { continue }
    edit cells = @rows[i]
    is_long = rng.below(2) == 0
    for _ in 0..=rng.below(3) {
      if is_long {
        cells.insert(rng.below(cells.size + 1), if rng.below(2) == 0 { "" } else { "000" })
      } else {
        _ = cells.remove(rng.below(cells.size))
      }
    }

    faults.push("{i + 1}: It has {cells.size} cells and should have {width}")
  }

  faults
}

// Such rows are all named, and nothing is said of their cells, since any of those may have moved.
fn Draft.expect_read(self, file: Str, faults: List<Text>) {
  if faults.is_empty() {
    expect @is_read_back(file)
  } else {
    expect refusal_of(file).map(it => Text(it.cut('.').0))
      == ["It has {faults.size.with_noun("bad row", "bad rows")}"] + faults
  }
}

test "any roll reads back from a file, with its columns in any order" (seed: u32) {
  var rng = random.new(seed)
  draft = drawn_draft(edit rng)
  expect draft.is_read_back(draft.file())
}

test "a file is refused for just those rows that haven't one cell for each heading" (seed: u32) {
  var rng = random.new(seed)
  var draft = drawn_draft(edit rng)
  faults = draft.misalign(edit rng)
  draft.expect_read(draft.file(), faults)
}

test "a file's answer doesn't depend on the spaces between its headings' words" (seed: u32) {
  var rng = random.new(seed)
  var draft = drawn_draft(edit rng)

  // These may repeat a heading that's read, or one that's ignored.
  extra = ["Old value", "Last bill", "Sale price", "Sale price", "Sale price", "New values"]
  for _ in 0..rng.below(3) {
    for i in 0..draft.rows.size {
      draft.rows[i].push(if i == 0 { extra[rng.below(extra.size)] } else { "" })
    }
  }

  plain = draft.file()
  draft.respace(edit rng)
  expect refusal_of(draft.file()) == refusal_of(plain)
  if refusal_of(plain).is_empty() { expect read(draft.file()) == read(plain) }
}

test "the spaces within a parcel's number or a group's name count" {
  space = each("  ", "\u{a0}", "\t")
  expect numbers(groups_in("{required_columns}\nA 1,B C,1,1\nA{space}1,B{space}C,1,1"))
    == ["B C: A 1", "B{space}C: A{space}1"]
}

test "whatever parts a file, and whatever its rows hold, it's judged by its own rows" (seed: u32) {
  var rng = random.new(seed)
  var draft = drawn_draft(edit rng)
  draft.respace(edit rng)
  draft.mix_separators(edit rng)
  faults = if rng.below(3) == 0 { List<Text>() } else { draft.misalign(edit rng) }
  draft.expect_read(draft.file().replace("\r\n", ["\r\n", "\n", "\r"][rng.below(3)]), faults)
}

test "whatever parts a file, it's only said to lack the columns that it does" (seed: u32) {
  var rng = random.new(seed)
  var draft = drawn_draft(edit rng)
  var required = Heading.all.filter(it => it.is_required)
  rng.shuffle(edit required)
  lost = required[..1 + rng.below(3)].sorted_by(it => Int(it))
  for edit cell in draft.rows[0] {
    if lost.any(it => it.label == cell) { cell = "Other" }
  }

  draft.mix_separators(edit rng)
  _ = draft.misalign(edit rng)
  expect refusal_of(draft.file()) == [lost.map(it => "It has no {it.label} column.").join(" ")]
}

test "each bad row is given with its column and its fault" {
  file = small_roll
    .replace("790000", "lots")
    .replace("R-3", "007")
    .replace("R-4,Riverside homes", "R-4, ")
  expect refusal_of(file) == [
    "It has 3 bad rows.",
    "3, New value: It has “lots”. Enter dollars, such as 250,000 or 1.2m.",
    "5, Parcel: It has “007”. That parcel is already in row 2.",
    "6, Group: It’s blank. Every row needs one.",
  ]
}

test "rows are numbered as a spreadsheet shows them, and one with several faults counts once" {
  expect refusal_of("\n{required_columns}\n1,\"Two\nlines\",1,1\n\n,,\n,A,250.000,\n") == [
    "It has 1 bad row.",
    "6, Parcel: It’s blank. Every row needs one.",
    "6, Old value: It has “250.000”. Use commas for thousands, and a point only for cents.",
    "6, New value: It’s blank. Enter dollars, such as 250,000 or 1.2m.",
  ]
}

test "a stray comma or quotation mark isn't allowed to move a figure" {
  expect refusal_of("{required_columns}\n1,A,220,000,230000")[1].starts_with("2: It has 5 cells ")
  expect refusal_of("{required_columns}\n1,\"A\nB\",1,1\n2,\"A,1,1\n3,A,1,1")
    == ["Row 3 has a quotation mark out of place, so it can’t be read as CSV."]
}

test "a row can't leave off its blank last cells, or have more" {
  file = small_roll.replace("Main St", "Main St,,").replace(",,,,Ridge Rd", "")
  expect refusal_of("{file}\nTotal") == [
    "It has 3 bad rows.",
    "3: It has 10 cells and should have 8. A cell with a comma in it needs quotation marks.",
    "7: It has 4 cells and should have 8. Blank cells and headings count too.",
    "8: It has 1 cell and should have 8. Blank cells and headings count too.",
  ]
}

test "every bad row is counted, and the first ten are given" {
  (count, reason) =
    each((10, "It has 10 bad rows."), (25, "It has 25 bad rows. These are the first 10."))
  refusal = refusal_of(roll_of(count, n => "{n},Homes,1,-1"))
  expect refusal[0] == reason
  expect refusal[1..].map(it => Text(it.cut(',').0)) == List.filled_by(10, i => "{i + 2}")
}

test "a file that's wrong as a whole is refused with its reason" {
  (file, reason): (Text, Text) = each(
    (small_roll.replace("New value", "Value"), "It has no New value column."),
    (small_roll.replace("Address", "NEW VALUE"), "It has 2 columns named New value."),
    (small_roll.replace("Address", "Last bill"), "It has 2 columns named Last bill."),
    ("{required_columns}\n,,,\n", "It has no parcels under its first row."),
    ("", "It’s empty."),
    ("GIF89a\u{1}\u{0}", "It isn’t CSV text. Save the roll from its spreadsheet as CSV."),
  )
  expect refusal_of(file) == [reason]
}

test "there can be 50 groups and 50,000 parcels, and no more" {
  set_time_limit(120s)
  expect groups_in(roll_of(50_000, n => "{n},{n % 50},1,1")).sum(it => it.size()) == 50_000
  expect refusal_of(roll_of(50_001, n => "{n},{n % 2},1,1")) == ["It has more than 50,000 parcels."]
  expect refusal_of(roll_of(51, n => "{n},{n},1,1"))
    == ["It has 51 groups, and there can be up to 50."]
}

test "a group may total $5 trillion in each column, and not a cent more" {
  full = "{required_columns},Last bill,New exemption\n1,A,5000b,5000b,5000b,5000b\n2,B,1,1,1,\n"
  expect refusal_of("{full}3,A,0,0,0,5000b").is_empty()
  expect refusal_of("{full}3,A,{each("0.01,0,0", "0,0.01,0", "0,0,0.01")},")
    == ["Its group “A” totals over $5 trillion."]
}

test "whatever is put into a file, it's read or refused" (junk: List<u8>, at: u8) {
  _ = refusal_of(concat([small_roll.bytes[..Int(at)], junk, small_roll.bytes[Int(at)..]]))
}
