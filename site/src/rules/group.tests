import ../fixtures { no_minimum }
import ./property { Assessment }

test "a group's total is made of bills that were rounded one by one" {
  sheds = Alike { count: 1000, figures: Figures { now: Assessment { value: 1000 } } }
  expect Group { id: 0, name: "Sheds", members: :typed(sheds) }.total(no_minimum, 1.005) == 1010
}

// A loaded group with a cap of 5%. Each parcel is given as its old and new values, and is numbered
// by its place.
pub fn loaded_homes(values: [(Amount, Amount)]) -> Group {
  parcels = List.filled_by(values.size, i => {
    (before, now) = (Assessment { value: values[i].0 }, Assessment { value: values[i].1 })
    Parcel { number: "{i}", row: i + 2, before, now }
  })

  Group { id: 0, name: "Homes", cap: 5, members: :loaded(Frozen.of(parcels)) }
}

test "a cap bites parcel by parcel, so a group pays less than its average would" {
  homes = loaded_homes([(100_000, 150_000), (100_000, 50_000)])
  expect homes.last_total(no_minimum) == 2000 and homes.uncapped_total(no_minimum, 10) == 2000
  expect homes.total(no_minimum, 10) == 1550
  expect homes.count_where(it => it.is_at_cap(no_minimum, 10)) == 1
  expect not homes.is_at_cap(no_minimum, 20.999) and homes.is_at_cap(no_minimum, 21)
}

test "a saved group opens with its cap, and with its parcels if it has any" (saved: SavedGroup) {
  Property { before, now, cap, billed } = saved.typical
  opened = json.try_decode<Group>(json.encode(saved))
  expect (opened is not none) == is_in_range(saved.count, Figures { before, now, billed })

  group = opened else return
  expect (group.id, group.name, group.cap) == (saved.id, saved.name, cap)
  expect group.parcels() == saved.parcels
  if saved.parcels is none {
    expect group.typical() == saved.typical and group.size() == saved.count
  }
}
