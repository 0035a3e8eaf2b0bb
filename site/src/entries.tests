import json
import ./drawn { drawn_city, drawn_roll }
import ./fixtures { alike_of, small_city, town }
import ./rules/group { Group }
import ./rules/property { Assessment, Property }

fn entries_of(budget: Budget) -> List<Entry> {
  Setting.all.map(setting => Entry.setting(setting))
    + budget.base.groups.flat_map(group => Column.all.map(column => Entry.cell(group.id, column)))
}

test "typing in another city's entries changes one at a time, and ends at that city" (seed: u32) {
  wanted = drawn_city(seed)
  var budget = Budget { ..town(), precision: wanted.precision }
  typical = budget.base.groups[0]
  budget.base.groups = wanted.base.groups.map(group => Group { ..typical, id: group.id })

  entries = entries_of(wanted)
  for i, entry in entries {
    var expected = entries.map(it => it.shown(budget))
    expected[i] = entry.shown(wanted)
    entry.enter(edit budget, expected[i])
    expect entries.map(it => it.shown(budget)) == expected
  }

  expect budget == wanted
}

test "any text is either refused, or shown in a way that reads back the same" (text: Text) {
  for entry in entries_of(town()) {
    var budget = town()
    entry.enter(edit budget, text) catch _ {
      expect budget == town()
      continue
    }

    var again = town()
    entry.enter(edit again, entry.shown(budget))
    expect again == budget
  }
}

test "a blank old value or exemption is zero, and a blank cap or last bill is none" {
  var budget = town()
  alike_of(edit budget.base.groups[0]).figures.billed = 1500
  for column in [Column.old_value, :old_exemption, :new_exemption, :cap, :last_bill] {
    Entry.cell(0, column).enter(edit budget, "")
  }

  expect budget.base.groups[0].typical() == Property { now: Assessment { value: 300_000 } }
}

test "a group may total $5 trillion, and not a cent more" {
  var budget = town()
  plant = Entry.cell(2, each(Column.old_value, :new_value, :last_bill))
  plant.enter(edit budget, "2,500b")
  Entry.cell(2, :count).enter(edit budget, "2")
  expect plant.enter(edit budget, "2,500,000,000,000.01") fails typed.Problem { .. }
  expect Entry.cell(2, :count).enter(edit budget, "3") fails typed.Problem { .. }
}

test "a loaded group takes a name and a cap, keeps its parcels, and takes nothing else" {
  column = Column.all[each(0..Column.all.size)]
  var budget = small_city()
  if column is :title | :cap {
    Entry.cell(0, column).enter(edit budget, "3")
    expect Entry.cell(0, column).shown(budget).starts_with("3")
    expect budget.base.groups[0].members == small_city().base.groups[0].members
  } else {
    expect Entry.cell(0, column).enter(edit budget, "3") fails typed.Problem { .. }
  }
}

test "a saved budget reads back the same" (budget: Budget) {
  expect json.try_decode<Budget>(json.encode(budget)) == budget
}

test "a saved budget with a roll reads back the same" (seed: u32) {
  expect json.try_decode<Budget>(json.encode(drawn_roll(seed))) == drawn_roll(seed)
}
