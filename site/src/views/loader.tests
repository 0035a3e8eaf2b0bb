import test_tabs { BrowserTab, css, open_tab, role, wait }
import ../fixtures { required_columns, roll_of, roll_with_lots, small_roll }
import ./readings { group_names, levy, rate, rates, says }
import ./steps { choose_file, enter, load_roll, open_alder_falls, open_roll }

with test_tabs

fn expect_small_roll(tab: BrowserTab) {
  expect group_names(tab) == ["Riverside homes", "Shops", "Farms"]
  expect group_names(tab).map(name => tab.value("Cap: {name}")) == ["8%", "20%", ""]
  expect rates(tab) == ["13.067", "11.129", "14.250"]
  expect levy(tab) == "$38,975.45"
  expect says(tab, "yet 3 of 5 bills rise.") and says(tab, "1 property gets a first bill.")
  expect says(tab, "The rate is above the revenue-neutral rate of 11.129.")
  expect tab.texts(css("#burden .figure"))[..4]
    == ["$7,772.50", "$11,665.42", "+$3,892.92", "−$1,613.20"]
}

const farms_are_new = "No match among the old groups, and so no cap: Farms."

test "a roll replaces the groups as one step of Undo, and survives a reload" {
  (header, rows) = small_roll.cut('\n')
  from_excel = "\u{feff}{header.upper_ascii()}\n{rows else never}\n,,,,,,,\n".replace("\n", "\r\n")
  tab = open_roll(each(small_roll, from_excel[..]))
  expect_small_roll(tab)
  expect tab.is_visible("Loaded 6 parcels from roll.csv.") and tab.is_visible(farms_are_new)

  tab.click("Undo")
  expect group_names(tab).size == 8 and tab.value("Revenue needed") == "$38,000"
  expect not tab.is_visible(css(".loader [role=status]"))
  tab.click("Redo")
  expect_small_roll(tab)
  expect tab.is_visible(farms_are_new)
  tab.reload()
  expect_small_roll(tab)
}

test "the page lists a roll's required and optional columns" {
  expect open_tab("/").texts(css("#loader b"))
    == ["Parcel, Group, Old value, New value", "Old exemption, New exemption, Last bill"]
}

test "the page names the columns that it ignored, with the load that it ignored them in" {
  tab = open_roll(roll_with_lots)
  expect tab.texts(css(".loader .loaded"))
    == ["Loaded 7 parcels from roll.csv. Ignored 1 column: “Owner”."]

  load_roll(tab, roll_with_lots.replace("New exemption", "New exemptions"))
  both: Text = "Ignored 2 columns: “Owner”, “New exemptions”."
  expect tab.texts(css("#ignored")) == [both]

  load_roll(tab, "{required_columns},Old exemption,New exemption,Last bill,\n1,Shops,1,1,,,,")
  expect tab.texts(css(".loader .loaded")) == ["Loaded 1 parcel from roll.csv."]

  tab.click("Undo")
  expect tab.texts(css("#ignored")) == [both]
}

test "loading asks first, unless the budget is an unchanged example" {
  tab = open_tab("/")
  choose_file(tab, small_roll)
  expect group_names(tab).size == 3 and not tab.is_visible(role(:dialog))

  own = tab.stored(:local, "budget")
  choose_file(tab, roll_of(1, n => "{n},Mills,1,1"))
  expect tab.is_visible(role(:dialog)) and tab.stored(:local, "budget") == own
  tab.click("Keep them")
  expect group_names(tab).size == 3 and tab.stored(:local, "budget") == own
}

test "a group is named as having no cap only while that's so" {
  tab = open_roll("{required_columns}\n1,Farms,1,1\n2,Offices,1,1\n3,shops,1,1\n4,Mills,1,1")
  expect tab.has_text(css("#unmatched"), ": Farms; shops; Mills.")
  enter(tab, "Cap: shops", "5")
  tab.click("Remove Mills")
  tab.click("Add a group")
  expect tab.is_visible(farms_are_new)
}

test "a roll reaches other tabs, and keeps what they entered while it was being asked about" {
  (first, second) = (open_tab("/"), open_tab("/"))
  enter(first, "Cap: Shops", "1")
  choose_file(first, small_roll)
  enter(second, "Cap: Shops", "20")
  enter(second, "Revenue needed", "38,000")
  first.click("Replace them")
  expect_small_roll(first)
  expect_small_roll(second)
}

test "the page says so if the browser can't keep a roll" {
  tab = open_alder_falls("38,000")
  tab.set_storage_full(true)
  load_roll(tab, small_roll)
  expect_small_roll(tab)
  expect tab.has_text(css("#unkept"), "This browser couldn’t keep the roll")

  tab.set_storage_full(false)
  enter(tab, "City", "Newtown")
  expect not tab.is_visible(css("#unkept"))
}

test "what came of a file is in view, though the report above it has grown" {
  tab = open_roll(small_roll)
  tab.resize(1280, 800)
  tab.click("Edit the groups")
  load_roll(tab, roll_of(30, n => "{n},Ward {n},1,1"))
  wait(1s)
  notice = tab.bounding_box(css("#unmatched"))
  expect 0.0 <= notice.y <= 800.0 - notice.height
}

test "a refused entry goes with the group that a roll replaces, and the budget's own stays" {
  (tab, other) = (open_tab("/"), open_tab("/"))
  enter(tab, "Expected collection", "lots")
  enter(tab, "Cap: Riverside homes", "lots")
  choose_file(each(tab, other), small_roll)
  expect tab.value("Cap: Riverside homes") == "8%" and tab.value("Expected collection") == "lots"
}

test "a shortfall's cause comes from the parcels' bills" {
  tab = open_roll(small_roll)
  enter(tab, "Highest rate allowed", "12")
  expect rate(tab) == "12.000"
  expect says(tab, "The ceiling leaves Alder Falls $2,672.59 short.")
  expect says(tab, "The target needs 13.067 per $1,000.")

  enter(tab, "Highest rate allowed", "")
  enter(tab, "Cap: Farms", "0")
  enter(tab, "Revenue needed", "50,000")
  expect rate(tab) == "53.978" and not tab.is_visible("Shortfall")

  load_roll(tab, small_roll.lines().filter(row => not row.starts_with("R-3")).join("\n"))
  expect tab.value("Cap: Farms") == "0%" and not tab.is_visible(css("#unmatched"))
  expect rate(tab) == "14.640"
  expect says(tab, "The caps leave Alder Falls $14,472.66 short.")
}

test "a file with bad rows changes nothing, and can be loaded once it's mended" {
  tab = open_alder_falls("38,000")
  enter(tab, "City", "Newtown")
  tab.click("Undo")
  before = tab.stored(:local, "budget")
  bad = small_roll.replace("790000", "lots").replace("R-3", "007")
  choose_file(tab, bad.replace("R-4,Riverside homes", "R-4,"))
  expect tab.texts(css("#refused :is(p, li)")) == [
    "roll.csv wasn’t loaded, and nothing has changed. It has 3 bad rows.",
    "Row 3, New value: It has “lots”. Enter dollars, such as 250,000 or 1.2m.",
    "Row 5, Parcel: It has “007”. That parcel is already in row 2.",
    "Row 6, Group: It’s blank. Every row needs one.",
  ]
  expect tab.stored(:local, "budget") == before and not tab.is_visible(role(:dialog))
  tab.click("Redo")
  expect tab.value("City") == "Newtown"

  load_roll(tab, small_roll)
  expect_small_roll(tab)
  expect not tab.is_visible(css("#refused"))
}

test "each kind of refused file is given its reason, and changes nothing" {
  set_time_limit(120s)
  (file, reason, rows): (List<u8>, Text, Int) = match each(0..7) {
    0 => (small_roll.replace("New value", "Value").bytes, "It has no New value column.", 0)
    1 => (small_roll.replace("Address", "New value").bytes, "It has 2 columns named New value.", 0)
    2 => (required_columns.bytes, "It has no parcels under its first row.", 0)
    3 => (roll_of(51, n => "{n},{n},1,1").bytes, "It has 51 groups, and there can be up to 50.", 0)
    4 => (roll_of(50_001, n => "{n},A,1,1").bytes, "It has more than 50,000 parcels.", 0)
    5 => (concat([[0x89], "PNG\r\n\u{1a}\n", [0, 0, 0, 13], "IHDR"]), "It isn’t CSV text.", 0)
    else => (roll_of(25, n => "{n},A,1,").bytes, "It has 25 bad rows. These are the first 10.", 10)
  }

  tab = open_tab("/")
  choose_file(tab, file)
  expect tab.has_text(css("#refused p"), reason) and tab.count(css("#refused li")) == rows
  expect group_names(tab).size == 8
    and tab.is_disabled("Undo")
    and tab.stored(:local, "budget") is none
}
