// Made-up cities to start from.
import ./rules/amounts { Amount, Cap }
import ./rules/budget { Budget, Precision }
import ./rules/group { Alike, Count, Group, GroupId }
import ./rules/property { Assessment, Figures }
import ./rules/tax_base { TaxBase }

pub table Example | title: Str      | summary: Str {
  falling_rate    | "Alder Falls"   | "The rate falls, and most bills rise"
  tight_caps      | "Port Merrin"   | "Caps put the target out of reach"
  new_homes       | "Cedar Mesa"    | "New homes ease the other bills"
  blank           | "Your own city" | "Start with no groups"
}

pub table budget(example: Example) -> Budget {
  :falling_rate => alder_falls()
  :tight_caps   => port_merrin()
  :new_homes    => cedar_mesa()
  :blank        => blank()
}

// `value` and `exempt` are last year's and then this year's.
pub fn group(
  id: GroupId,
  name: Str,
  count: Count,
  value: (Amount, Amount),
  exempt: (Amount, Amount) = (0, 0),
  cap: Cap? = none,
) -> Group {
  before = Assessment { value: value.0, exemption: exempt.0 }
  now = Assessment { value: value.1, exemption: exempt.1 }
  Group { id, name, cap, members: :typed(Alike { count, figures: Figures { before, now } }) }
}

fn alder_falls() -> Budget {
  base = TaxBase {
    last_rate: 14.25,
    groups: [
      group(0, "Riverside homes", 2400, (210_000, 335_000), exempt: (25_000, 25_000), cap: 8),
      group(1, "Seniors’ homes", 1450, (230_000, 315_000), exempt: (75_000, 95_000), cap: 2),
      group(2, "Old Town homes", 5200, (265_000, 360_000), exempt: (25_000, 25_000), cap: 8),
      group(3, "Apartments", 310, (1_450_000, 2_030_000), cap: 15),
      group(4, "Hillcrest homes", 3100, (480_000, 535_000), exempt: (25_000, 25_000), cap: 8),
      group(5, "Shops", 420, (640_000, 790_000), cap: 20),
      group(6, "Offices", 85, (4_800_000, 4_300_000)),
      group(7, "Industry", 60, (3_100_000, 3_950_000)),
    ],
  }

  Budget { name: "Alder Falls", target: 66_000_000, collection: 97.5, base }
}

fn port_merrin() -> Budget {
  base = TaxBase {
    last_rate: 18.4,
    groups: [
      group(0, "Waterfront homes", 640, (520_000, 890_000), exempt: (20_000, 20_000), cap: 3),
      group(1, "Hotels", 22, (3_400_000, 5_200_000), cap: 10),
      group(2, "Inland homes", 3900, (195_000, 245_000), exempt: (20_000, 20_000), cap: 3),
      group(3, "Main Street", 180, (450_000, 520_000), cap: 10),
      group(4, "Docks", 14, (6_100_000, 6_000_000), cap: 10),
    ],
  }

  precision = Precision { places: 2 }
  Budget { name: "Port Merrin", target: 25_500_000, collection: 96, precision, base }
}

fn cedar_mesa() -> Budget {
  base = TaxBase {
    last_rate: 5.82,
    groups: [
      group(0, "Over-65 homes", 3800, (290_000, 345_000), exempt: (70_000, 70_000), cap: 0),
      group(1, "Homesteads", 18_500, (310_000, 365_000), exempt: (20_000, 45_000), cap: 10),
      group(2, "Rentals", 4100, (260_000, 330_000), cap: 20),
      group(3, "Commercial", 950, (1_900_000, 2_080_000)),
      group(4, "Newly built", 1600, (0, 420_000), exempt: (0, 45_000)),
    ],
  }

  precision = Precision { unit: :per_hundred, places: 4 }
  Budget { name: "Cedar Mesa", target: 53_800_000, collection: 98.5, precision, base }
}

fn blank() -> Budget {
  base = TaxBase { last_rate: 10, groups: [] }
  Budget { name: "Your city", target: 1_000_000, collection: 100, base }
}
