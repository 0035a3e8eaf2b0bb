// Money, rates and percentages. All are exact decimals, and all of their rounding is done here.

pub type Usd = Decimal(2)
pub type Percent = Decimal(2)

// Dollars of tax on each $1,000 of taxable value.
pub type Mills = Decimal(6)

// This is far above any city's figures, and keeps every total within 64 bits.
pub const max_amount: Usd = 5_000_000_000_000

// At this rate, the tax is the whole of the taxable value.
pub const max_rate: Mills = 1000

pub type Amount = Usd where 0 <= it <= max_amount
pub type Rate = Mills where 0 <= it <= max_rate
pub type Cap = Percent where 0 <= it <= 1000
pub type Collection = Percent where 0 < it <= 100

// The tax on a value, to the nearest cent. Half a cent rounds up.
pub fn tax(value: Amount, rate: Rate) -> Amount {
  spec error = result.units * 1_000_000_000 - value.units * rate.units
  claim -500_000_000 < error <= 500_000_000
  claim result <= value

  // A browser is many times slower with a product past 2^53, so the value is taken in two parts.
  high = value.units / 1_000_000
  low = value.units - high * 1_000_000
  Usd.units((high * rate.units + (low * rate.units + 500_000_000) / 1_000_000) / 1000)
}

// The most that a bill may become. It's rounded down, since rounding up would break the cap.
pub fn raised_by(bill: Amount, cap: Cap) -> Usd {
  claim result.units * 10_000 <= bill.units * (10_000 + cap.units) < (result.units + 1) * 10_000
  claim result >= bill

  bill + Usd.units(Int(i128(bill.units) * cap.units / 10_000))
}

// What a levy brings in. It's rounded down, so that no part of a cent counts toward a target.
pub fn collected(levy: Usd, collection: Collection) -> Usd {
  require levy >= 0
  claim result.units * 10_000 <= levy.units * collection.units < (result.units + 1) * 10_000

  Usd.units(Int(i128(levy.units) * collection.units / 10_000))
}

// The least levy that brings in `revenue`.
pub fn levy_needed(revenue: Amount, collection: Collection) -> Usd {
  claim (result.units - 1) * collection.units < revenue.units * 10_000
  claim result.units * collection.units >= revenue.units * 10_000

  Usd.units((revenue.units * 10_000).ceil_div(collection.units))
}
