// Lets a person move the rate, and watch each group meet its cap. The budget isn't changed.
import icons { Icon }
import ../chart { Chart }
import ../rules/amounts { Rate }
import ../rules/report { Line, Report }
import ../show
import ./plot { Plot }
import ./swatch { GroupName, color_of }
import ./typing

const climb_ms = 7000.0

pub view Climb(report: Report) {
  var tried: Rate? = none
  var was_climbing = false
  live chart = Chart.of(report)
  live rate = @tried else report.answer.rate
  live step = report.budget.precision.step()

  // Tries the nearest allowed rate to a fraction of `whole`.
  fn try_part(whole: Rate, fraction: F64) {
    steps = whole.units / @step.units
    @tried = @step * (F64(steps) * fraction).round().to_int_clamped(0, steps)
  }

  // An arrow key moves about a pixel. With Shift it's left to the browser, which moves one step.
  fn nudge(direction: Int) {
    climb.stop()
    steps = @chart.right.units / @step.units
    @tried = @step * (@rate.units / @step.units + direction * max(steps / 500, 1)).clamp(0, steps)
  }

  action climb() {
    restart if running

    @tried = 0
    start = await Window.next_frame()
    loop {
      left = 1.0 - (await Window.next_frame() - start) / climb_ms
      if left <= 0.0 { break }

      // It slows toward the end, which is where the caps are.
      try_part(report.answer.rate, 1.0 - left * left)
    }

    @tried = none
  }

  // The button does what it said when it was pressed, even if an entry has ended the climb since.
  fn toggle_climb(click: PointerEvent) {
    is_stop = if click.click_count > 0 { @was_climbing } else { climb.running }
    if is_stop { climb.stop() } else { climb() }
  }

  fn show_answer() {
    climb.stop()
    @tried = none
  }

  task follow_budget {
    restart on report
    show_answer()
  }

  <section id="climb" class="panel" aria-label="As the rate climbs">
    <header>
      <hgroup><h2>"As the rate climbs"</h2><Readout report={report} rate={@rate}/></hgroup>
      <div class="row screen-only">
        <button class="ghost" disabled={@tried is none} on.click={show_answer()}>
          "Back to the answer"
        </button>
        <button
          class="primary"
          on.mousedown={@was_climbing = climb.running}
          on.click={toggle_climb(event)}
        >
          if climb.running {
            <Icon name={icons.square}/>"Stop"
          } else {
            <Icon name={icons.play}/>"Climb from zero"
          }
        </button>
      </div>
    </header>
    <div
      class="lanes"
      class.loaded={report.budget.base.has_parcels()}
      on.pointerdown={typing.finish()}
    >
      <Plot
        report={report}
        chart={@chart}
        rate={@rate}
        on.point={
          climb.stop()
          try_part(@chart.right, value)
        }
      />
      <label class="screen-only" for="try">"Try a rate"</label>
      <input
        id="try"
        class="screen-only"
        type="range"
        min="0"
        max={@chart.right.units / @step.units}
        aria-valuetext={show.rate(@rate, report.budget.precision)}
        value={@rate.units / @step.units}
        on.input={
          climb.stop()
          @tried = @step * value
        }
        on.keydown.left.prevent={nudge(-1)}
        on.keydown.down.prevent={nudge(-1)}
        on.keydown.right.prevent={nudge(1)}
        on.keydown.up.prevent={nudge(1)}
      />
      <span class="caption">"Typical bill"</span>
      for line in report.lines key line.group.id {
        <Lane report={report} line={line} chart={@chart} rate={@rate}/>
      }
    </div>
  </section>
}

view Readout(report: Report, rate: Rate) {
  revenue = report.budget.revenue(rate)
  missing = report.budget.target - revenue

  <p class="readout">
    "At " <b>{show.rate(rate, report.budget.precision)}</b>
    " the city collects " <b>{show.money(revenue)}</b> ", "
    if missing > 0 {
      <span class="rise">"{show.money(missing)} short."</span>
    } else {
      "which is enough."
    }
    if report.budget.ceiling is some(ceiling) {
      <span class="forbidden rise">
        if rate > ceiling { " This rate isn’t allowed: it’s over the ceiling." }
      </span>
    }
  </p>
}

view Lane(report: Report, line: Line, chart: Chart, rate: Rate) {
  bill = line.sample.property.bill(report.terms(), rate)
  rising_to = min(rate, line.cap_rate else rate)

  <div class="lane" class.at-cap={line.is_capped_at(rate)}>
    <GroupName group={line.group}/>
    <div class="track" style.color={color_of(line.group)}>
      <div class="held" style.width="{chart.x(rate).round_to(2)}%"></div>
      <div class="rising" style.width="{chart.x(rising_to).round_to(2)}%"></div>
      if line.cap_rate is some(cap_rate) and cap_rate <= chart.right {
        <div class="stop" style.left="{chart.x(cap_rate).round_to(2)}%">
          <Icon name={if line.is_capped_at(rate) { icons.lock } else { icons.lock_open }}/>
        </div>
      }
    </div>
    <span class="due">{show.money(bill)}</span>
    <span class="state">{cap_state(report, line, rate)}</span>
  </div>
}

fn cap_state(report: Report, line: Line, rate: Rate) -> Text {
  (group, terms) = (line.group, report.terms())
  if group.is_loaded() and group.cap is not none {
    capped = group.count_at_cap(terms, rate)
    return "{capped.with_commas()} of {group.size().with_commas()} at their cap"
  }

  if line.sample.property.cap_in_force(terms) is none { return "no cap" }
  from = show.rate(line.cap_rate else return "cap never met", report.budget.precision)
  if line.is_capped_at(rate) { "capped at {from}" } else { "caps at {from}" }
}
