// Revenue against the rate, with a layer for each group.
import ../chart { Chart, Point, ticks }
import ../rules/amounts { Rate }
import ../rules/report { Report }
import ../show
import ./swatch { color_of }

// `on.point` says how far across the pointer is, from 0 to 1, while it's pressed.
pub view Plot(report: Report, chart: Chart, rate: Rate, on.point: F64) {
  var is_pressed = false

  <div
    class="plot"
    on.pointerdown={@is_pressed = event.button == 0}
    // This comes once an entry has counted, and not for a finger, which may be starting to scroll.
    on.mousedown={if @is_pressed { on.point(event.x / event.width) }}
    on.pointermove={if @is_pressed { on.point(event.x / event.width) }}
    on.pointerup={@is_pressed = false}
    on.pointercancel={@is_pressed = false}
  >
    <Axes chart={chart} mills={report.budget.precision.unit.mills}/>
    <Bands report={report} chart={chart}/>
    <div class="ahead" style.left="{chart.x(rate)}%"></div>
    <Marks report={report} chart={chart}/>
  </div>
}

view Axes(chart: Chart, mills: Int) {
  for i, revenue in ticks(chart.top) key i {
    <div class="level" style.bottom="{chart.y(revenue)}%">
      <span>{show.short_money(revenue)}</span>
    </div>
  }

  end = F64(chart.right) / F64(mills)

  for i, quoted in ticks(end) key i {
    <span class="tick" style.left="{quoted * 100.0 / end}%">
      {quoted.to_fixed(7).without_trailing_zeros()}
    </span>
  }
}

view Bands(report: Report, chart: Chart) {
  live bands = chart.bands(report)

  <svg
    viewBox="0 0 100 100"
    preserveAspectRatio="none"
    role="img"
    aria-label="Revenue from each group as the rate climbs"
  >
    for band in @bands key band.group.id {
      <g fill={color_of(band.group)}>
        <title>{band.group.name}</title>
        <polygon points={svg_points(band.rising)}/>
        <polygon class="capped" points={svg_points(band.capped)}/>
      </g>
    }
  </svg>
}

fn svg_points(points: [Point]) -> Text {
  points.map(point => "{point.x.to_fixed(2)},{(100.0 - point.y).to_fixed(2)}").join(" ")
}

view Marks(report: Report, chart: Chart) {
  target_y = chart.y(F64(report.budget.target))
  (x, y) = (chart.x(report.answer.rate), chart.y(F64(report.revenue)))

  <div class="target" style.bottom="{target_y}%">
    <span>"Needed: {show.dollars(report.budget.target)}"</span>
  </div>
  if report.budget.ceiling is some(ceiling) and ceiling <= chart.right {
    <div class="ceiling" class.leftward={chart.x(ceiling) > 50.0} style.left="{chart.x(ceiling)}%">
      <span>"Ceiling: {show.rate(ceiling, report.budget.precision)}"</span>
    </div>
  }
  if report.answer.shortfall > 0 {
    <div class="gap" style.left="{x}%" style.bottom="{y}%" style.height="{target_y - y}%"></div>
  }
  <div class="solution" style.left="{x}%" style.bottom="{y}%">
    <span>{show.rate(report.answer.rate, report.budget.precision)}</span>
  </div>
}
