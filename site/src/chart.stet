// The shape of the chart of revenue against the rate. Places on it are percentages of its size,
// from its bottom left corner.
import ./rules/amounts { Amount, Mills, Rate, max_rate }
import ./rules/curve { Curve }
import ./rules/group { Group }
import ./rules/report { Report }

const curve_pieces = 48

pub data Point { x: F64, y: F64 }

// One group's layer of the revenue. `rising` is its outline up to its cap, and `capped` is its
// outline from there on, which is empty if it doesn't meet a cap on the chart.
pub data Band { group: Group, rising: List<Point>, capped: List<Point> }

// `right` is the highest rate on the chart, and `top` the highest revenue.
pub data Chart { right: Rate, top: F64 }

pub fn Chart.of(report: Report) -> Chart {
  // The chart has some width, and reaches each of the three rates that the page compares.
  claim result.right > 0
  claim result.right >= report.answer.rate and result.right >= report.budget.base.last_rate
  claim if report.neutral_rate is some(rate) { result.right >= rate }

  budget = report.budget
  marked = max(max(report.answer.rate, budget.base.last_rate), report.neutral_rate else 0)

  // A distant cap is left off, since it would squeeze all that matters into a corner.
  last_cap = report.lines.filter_map(line => line.cap_rate).filter(rate => rate <= marked * 2).max()
  farthest = max(marked, last_cap else 0)
  step = budget.precision.step()
  right = min(step * (farthest.units * 108 / 100 / step.units + 1), max_rate)
  Chart { right, top: F64(max(max(budget.target, budget.revenue(right)), 1)) * 1.08 }
}

// Dividing first puts `right` at exactly 100. A hair past that, it would be left out of the layers.
pub fn Chart.x(self, rate: Rate) -> F64 { F64(rate) / F64(@right) * 100.0 }

pub fn Chart.y(self, revenue: F64) -> F64 { revenue * 100.0 / @top }

// The first group is on top, so that the layers are in the same order as the lists of groups.
pub fn Chart.bands(self, report: Report) -> List<Band> {
  // A typed group's edges bend only where some group's tax passes the minimum or meets its cap.
  base = report.budget.base
  bends = report.lines.filter_map(line => line.cap_rate)
    + base.groups.filter_map(group => end_of_minimum(group, base.minimum))
  var rates = bends.filter(rate => rate <= @right)
  rates.extend([0, @right])

  // Parcels meet their caps one by one, so their curve is followed in short pieces.
  if base.has_parcels() {
    rates.push(report.answer.rate)
    for i in 1..curve_pieces { rates.push(Mills.units(@right.units * i / curve_pieces)) }
  }

  rates.sort()

  paid_share = F64(report.budget.collection) / 100.0
  var lower_edge = rates.map(rate => Point { x: @x(rate), y: 0.0 }), bands = List<Band>()
  for line in reverse report.lines {
    curve = Curve.of(line.group, base.terms())
    var upper_edge = lower_edge
    for i, rate in rates { upper_edge[i].y += @y(F64(curve.total(rate)) * paid_share) }

    cap_x = line.cap_rate.map(rate => @x(rate))
    rising = outline(lower_edge, upper_edge, 0.0, cap_x else 100.0)
    capped = cap_x.map(from => outline(lower_edge, upper_edge, from, 100.0)) else []
    bands.push(Band { group: line.group, rising, capped })
    lower_edge = upper_edge
  }

  bands.reversed()
}

// The rate at which a typed group's tax comes to the minimum, if it ever goes on to pass it.
fn end_of_minimum(group: Group, minimum: Amount) -> Rate? {
  taxable = (try group.typical()).now.taxable()
  if minimum == 0 or minimum >= taxable { return none }
  Mills.units(Int(i128(minimum.units) * max_rate.units / taxable.units))
}

fn outline(lower_edge: [Point], upper_edge: [Point], from: F64, to: F64) -> List<Point> {
  (upper_edge + lower_edge.reversed()).filter(point => from <= point.x <= to)
}

// A few round numbers from 0 up to `end`.
pub fn ticks(end: F64) -> List<F64> {
  power = 10.0.pow((end / 5.0).log10().floor())
  gap = ([1.0, 2.0, 5.0].first_where(it => it * power >= end / 5.0) else 10.0) * power
  List.filled_by((end / gap).floor().to_int_clamped(0, 5) + 1, i => F64(i) * gap)
}
