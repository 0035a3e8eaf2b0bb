import ./examples { group }
import ./roll_file
import ./rules/amounts { Amount }
import ./rules/budget { Budget }
import ./rules/group as rules { Alike, Group }
import ./rules/tax_base { TaxBase }
import ./rules/terms { Terms }

// A town that's small enough to work out by hand. Last year's rate was 10 mills.
//
//            count  last bill  taxable now  limit  at cap from
//   Homes      100      1,800      270,000  1,890        7.000
//   Shops       10      5,000      600,000  6,000       10.000
//   Plant        1     20,000    1,600,000
//
// So last year's levy was $250,000. From 7 to 10 mills, this year's is $189,000 and then $7,600 a
// mill. At 9 mills that's $257,400, of which 95% is just the target.
pub fn town() -> Budget {
  Budget {
    name: "Testbury",
    target: 244_530,
    collection: 95,
    base: TaxBase {
      last_rate: 10,
      groups: [
        group(0, "Homes", 100, (200_000, 300_000), exempt: (20_000, 30_000), cap: 5),
        group(1, "Shops", 10, (500_000, 600_000), cap: 20),
        group(2, "Plant", 1, (2_000_000, 1_600_000)),
      ],
    },
  }
}

// With the plant held to last year's bill, from 12.5 mills, the levy can't pass $269,000.
pub fn capped_town(target: Amount) -> Budget {
  var budget = Budget { ..town(), target }
  budget.base.groups[2].cap = 0
  budget
}

// A typed group's count and figures, to change in place.
pub fn alike_of(edit group: Group) -> edit Alike {
  :typed(alike) = edit group.members else panic("the group is loaded")
  alike
}

// Terms with the town's rate of last year.
pub const no_minimum = Terms { last_rate: 10 }

pub fn minimum_of(minimum: Amount) -> Terms { Terms { ..no_minimum, minimum } }

pub const small_roll = """
  Parcel,Group,Old value,New value,Old exemption,New exemption,Last bill,Address
  007,Riverside homes,200000,340000,25000,25000,,"1 Mill St, rear"
  S-1,Shops,640000,790000,,,,2 Main St
  7,Riverside homes,"$220,000","$230,000",25000,25000,,3 Mill St
  R-3,Riverside homes,0,300000,,25000,,5 Mill St
  R-4,Riverside homes,240000,310000,25000,25000,2500,7 Mill St
  F-1,Farms,1.2m,1.3m,,,,Ridge Rd
  """

pub const roll_with_lots = """
  Parcel,Owner,Group,Old value,New value,Old exemption,New exemption
  H-1,Lee,Riverside homes,200000,340000,25000,25000
  S-1,Ray,Shops,640000,790000,,
  L-1,Cho,Vacant lots,1000,1500,,
  L-2,Cho,Vacant lots,4000,4000,,
  L-3,Day,Vacant lots,30,30,,
  L-4,Day,Vacant lots,0,900,,
  C-1,Parish,Churches,500000,600000,500000,600000
  """

pub const required_columns = "Parcel,Group,Old value,New value"

// A file of the required columns, with a row for each number from 1 to `count`.
pub fn roll_of(count: Int, row: fn(Int) -> Text) -> Text {
  "{required_columns}\n{List.filled_by(count, i => row(i + 1)).join("\n")}\n"
}

// Alder Falls, with another target and the roll in `file`.
pub fn alder_falls_with(target: Amount, file: Str) -> Budget {
  budget = examples.budget(:falling_rate)
  Budget { ..budget, target, base: budget.base.replaced_by(roll_file.read(file).groups) }
}

pub fn small_city() -> Budget { alder_falls_with(38_000, small_roll) }
