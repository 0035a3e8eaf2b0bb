// A group's total against the rate. A search or a chart tries many rates, and this saves working
// out every parcel's last bill and limit again at each of them.
import ./amounts { Amount, Rate, max_amount, tax }
import ./group { Count, Group }
import ./property { Property }
import ./terms { Terms }

// The minimum brings a property's bill up to `least`, and `most` is the highest that it can go.
data Stake { taxable: Amount, least: Amount, most: Amount } where most <= taxable

fn Stake.of(property: Property, terms: Terms) -> Stake {
  claim result.taxable == property.now.taxable()
  claim every rate: Rate { result.bill(rate) == property.bill(terms, rate) }

  taxable = property.now.taxable()
  most = min(property.limit(terms) else taxable, taxable)
  Stake { taxable, least: min(terms.minimum, taxable), most }
}

fn Stake.bill(self, rate: Rate) -> Amount { min(max(tax(@taxable, rate), @least), @most) }

// Each stake stands for `count` properties.
pub type Curve { stakes: List<Stake>, count: Count }
  claim fits(@stakes, @count)

spec fn fits(stakes: [Stake], count: Count) -> Bool {
  stakes.sum(stake => stake.taxable) * count <= max_amount
}

pub fn Curve.of(group: Group, terms: Terms) -> Curve {
  claim every rate: Rate { result.total(rate) == group.total(terms, rate) }

  stakes = group.map(it => Stake.of(it, terms))
  prove if group.members is :loaded(own) {
    stakes.sum(stake => stake.taxable) == own.value.sum(it => it.now.taxable())
  }

  prove if group.members is :loaded(own) { own.value.sum(it => it.now.taxable()) <= max_amount }
  prove fits(stakes, group.copies())
  prove every rate: Rate {
    stakes.sum(stake => stake.bill(rate)) == group.properties().sum(it => it.bill(terms, rate))
  }

  Curve { stakes, count: group.copies() }
}

pub fn Curve.total(self, rate: Rate) -> Amount {
  claim never panics

  prove @stakes.sum(stake => stake.bill(rate)) <= @stakes.sum(stake => stake.taxable)
  @stakes.sum(stake => stake.bill(rate)) * @count
}
