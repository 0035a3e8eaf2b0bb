import ../rules/amounts { Usd }
import ../show

// A bar between two sums, on a scale from `low` to `high`. It's colored by which way it goes.
pub view Bar(from: Usd, to: Usd, low: Usd, high: Usd) {
  scale = 100.0 / F64(max(high - low, 0.01))

  <span class="scale">
    <span
      class="bar"
      class.rise={to > from}
      class.fall={to < from}
      style.left="{(F64(min(from, to) - low) * scale).round_to(1)}%"
      style.width="{(F64((to - from).abs()) * scale).round_to(1)}%"
    ></span>
  </span>
}

pub view Change(amount: Usd) {
  <span class="figure" class.rise={amount > 0} class.fall={amount < 0}>
    {show.signed_money(amount)}
  </span>
}
